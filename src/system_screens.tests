// The list of systems, and each system's own screen.
import test_tabs { BrowserTab, css }
import server/scenarios { wait }
import ./main { play }
import ./helpers/accounts { invited, signed_in }
import ./helpers/contents { add_system, with_example }
import ./helpers/tabs { pick }

with scenarios, test_tabs

fn listed(tab: BrowserTab, title: Str) -> List<Text> {
  tab.texts(css("section[aria-label='{title}'] a"))
}

fn row_of(tab: BrowserTab, name: Str) -> List<Text> {
  tab.texts(css("tbody td"))
      .chunks(5)
      .map(row => List.filled_by(5, at => row[at]))
      .first_where(row => row[0].starts_with(name))
    else []
}

test "the list says what each system relies on, and what would go with it" {
  play(() => {
    tab = with_example().open_tab("/systems")
    tab.click("List")
    expect row_of(tab, "Essential power")
      == ["Essential power Example", "Infrastructure", "", "17", "4"]
    expect row_of(tab, "Staff sign-in")
      == ["Staff sign-in Example", "Infrastructure", "Hospital network", "7", "1"]
    expect row_of(tab, "Email")
      == ["Email Example", "Communications", "Internet link, Staff sign-in", "0", "0"]
  })
}

test "a reader sees what goes with a system, and gets no buttons" {
  play(() => {
    _ = with_example()
    tab = invited("rae").0.open_tab("/systems")
    expect not tab.is_visible("New system")
    tab.visit("/systems/phones")
    expect listed(tab, "It relies on") == ["Hospital network"]
      and listed(tab, "It takes down") == ["Pagers"]
    expect listed(tab, "Tasks that use it directly")
      == ["Report an urgent result", "Order from an outside supplier", "Order ward supplies"]
    expect listed(tab, "Tasks that it would stop").is_empty()
    expect not tab.is_visible("Edit") and not tab.is_visible("Remove")
    tab.visit("/systems/network")
    expect listed(tab, "Tasks that it would stop")
      == ["Print specimen labels", "Order from an outside supplier"]
  })
}

test "a technician adds a system, changes what it relies on, and removes it" {
  play(() => {
    _ = with_example()
    tab = invited("tom", :technician).0.open_tab("/systems?show=list")
    tab.click("New system")
    tab.type("Name", "Pagers")
    tab.type(css("dialog select"), "operations")
    pick(tab, css("dialog [aria-label='Relies on']"), "Desk phones")
    tab.click("Add system")
    expect tab.is_visible("There's already a system with that name.")
    tab.type("Name", "Fax")
    tab.click("Add system")
    expect row_of(tab, "Fax") == ["Fax", "Operations", "Desk phones", "0", "0"]

    tab.click(css("td a", text: "Fax"))
    tab.click("Edit")
    tab.click("Remove: Desk phones")
    pick(tab, "Relies on", "Printers")
    tab.click("Save")
    expect listed(tab, "It relies on") == ["Printers"]
    wait(1s)
    tab.click("Remove")
    tab.click("Remove system")
    expect tab.address() == "/systems"
    tab.click("List")
    expect row_of(tab, "Fax").is_empty()
  })
}

test "removing a system that's in use is refused, with the reason" {
  play(() => {
    tab = with_example().open_tab("/systems/phones")
    tab.click("Remove")
    tab.click("Remove system")
    expect tab.has_text(css("body"), "Pagers relies on Desk phones, so it can't be removed.")
  })
}

test "the map draws every link, and marks what goes down with the system that's pointed at" {
  play(() => {
    tab = with_example().open_tab("/systems")
    expect (tab.count(css(".box")), tab.count(css("g.link")), tab.count(css(".down")))
      == (20, 20, 0)
    expect tab.bounding_box("Essential power").x < tab.bounding_box("Hospital network").x
    tab.hover("Internet link")
    expect tab.texts(css(".box.down")).sorted() == ["Email", "Internet link", "Stores website"]
    expect tab.texts(css(".box.failed")) == ["Internet link"] and tab.count(css(".link.down")) == 2

    tab.click("Desk phones")
    expect tab.texts(css(".box"))
      == ["Essential power", "Hospital network", "Desk phones", "Pagers"]
    expect tab.texts(css(".box.down")) == ["Desk phones", "Pagers"]
  })
}

test "the map shortens a long name by its letters, in any alphabet" {
  play(() => {
    admin = signed_in("admin")
    _ = add_system(admin, "Лабораторная система корпуса А")
    expect admin.open_tab("/systems").texts(css(".box")) == ["Лабораторная система к…"]
  })
}
