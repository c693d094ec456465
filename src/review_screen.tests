// The review of the example hospital. The answers here were worked out by hand.
import test_tabs { css }
import server/scenarios { becomes_true }
import ./main { play }
import ./helpers/accounts { invited, signed_in }
import ./helpers/contents { save_system, with_example }

with scenarios, test_tabs

test "the review lists the tasks that one failure would stop, with the worst first" {
  play(() => {
    _ = with_example()
    tab = invited("rae").0.open_tab("/")
    tab.click("Two-way radios")  // A reader's ticks have no bearing on it.
    tab.click("Review")
    expect tab.texts(css(".stats dd")) == ["4", "6", "5"]
    expect tab.texts(css("h3")) == [
      "Print specimen labels",
      "Move a bed between floors",
      "Order from an outside supplier",
      "View a scan",
    ]
    expect tab.texts(css("article:first-child summary"))
      == ["Essential power", "Hospital network", "Printers", "Staff sign-in"]
    expect tab.texts(css(".culprits a"))
      == ["Essential power", "Hospital network", "Elevators", "Printers", "Staff sign-in"]
    expect tab.texts(css(".culprits span"))[..3]
      == ["4 of 10 tasks", "2 of 10 tasks", "1 of 10 tasks"]
    expect tab.attribute(css(".culprits li:first-child .bar > div"), "style") is some(style)
      and style.contains("40%")
    expect not tab.is_visible("Edit View a scan")

    tab.click(css("summary", text: "Staff sign-in"))
    expect tab.texts(css("details[open] li")) == [
      "Reprint from the records needs Electronic records → Staff sign-in",
      "Print at specimen reception needs Laboratory system → Staff sign-in",
    ]
  })
}

test "the review can be narrowed to one department" {
  play(() => {
    expect signed_in("admin").open_tab("/review").is_visible("There are no tasks to review yet.")
    tab = with_example().open_tab("/review")
    tab.type("Department", "Portering")
    expect tab.texts(css(".stats dd")) == ["1", "1", "2"]
    expect tab.texts(css(".culprits span")) == ["1 of 2 tasks", "1 of 2 tasks"]
    tab.type("Department", "Pharmacy")
    expect tab.is_visible("Each of these tasks survives any single failure.")
  })
}

test "an editor closes a gap from the review" {
  play(() => {
    tab = with_example().open_tab("/review")
    tab.click("Edit Print specimen labels")
    tab.click("Add a workaround")
    tab.type("What to do for choice 3", "Write the labels by hand")
    tab.click("Needs no system for choice 3")
    tab.click("Save")
    tab.click("Review")
    expect tab.texts(css(".stats dd")) == ["3", "7", "3"]
  })
}

test "a newly recorded link shows up as a weak point while the review is open" {
  play(() => {
    admin = with_example()
    tab = admin.open_tab("/review")
    save_system(admin, "Red emergency phones", it => it.relies_on = ["network"])
    expect becomes_true(2s, () => tab.texts(css(".stats dd")) == ["6", "4", "5"])
    expect tab.texts(css("article[aria-label='Report an urgent result'] summary"))
      == ["Essential power", "Hospital network"]
  })
}
