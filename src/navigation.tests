import test_tabs { css }
import server/scenarios
import ./example { with_example }
import ./main { play }

with scenarios, test_tabs

test "each link in the bar opens its screen, and is marked as the current one" {
  play(() => {
    tab = with_example().open_tab("/account")
    for name in ["Tasks", "Review", "Systems", "Departments", "People", "Binder"] {
      tab.click(name)
      expect tab.texts(css("nav [aria-current=page]"))[0] == name
      expect tab.texts(css("h1")) == [if name == "Binder" { "What to do now" } else { name }]
    }

    tab.click("Paper copy")
    expect tab.count(css("h3")) == 10
  })
}

test "no screen breaks when someone presses and types at random" {
  set_time_limit(3m)
  play(() => {
    tab = with_example().open_tab(each("/", "/tasks/new", "/systems/network", "/departments"))
    tab.run_random_steps(60)
  })
}
