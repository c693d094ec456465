import test_tabs { css }
import server/scenarios
import ./main { play }
import ./helpers/contents { with_example }

with scenarios, test_tabs

test "a ward's paper copy lists all that would defeat each workaround, whatever is ticked" {
  play(() => {
    tab = with_example().open_tab("/")
    tab.click("Pagers")
    tab.type("Department", "Portering")
    tab.click("Paper copy")
    expect tab.texts(css("h3")) == ["Move a bed between floors", "Reach a porter"]
    porter = "article[aria-label='Reach a porter']"
    expect tab.texts(css("{porter} h4"))[1] == "Choice 2: Page the head porter"
    expect tab.texts(css("{porter} .unless")) == [
      "Skip if down: Essential power, Hospital network, Porter dispatch, Staff sign-in, Ward smartphones, or Wi-Fi",
      "Skip if down: Desk phones, Essential power, Hospital network, or Pagers",
      "Skip if down: Two-way radios",
      "Needs no system.",
    ]
    tab.type("Department", "All departments")
    expect tab.count(css("h3")) == 10
  })
}
