// The reader's screen, with the example hospital. The answers here were worked out by hand.
import calls { Seen }
import random
import test_tabs { BrowserTab, css, open_tab }
import server/scenarios { becomes_true, move_clock, wait }
import ../share/wording { Name }
import ./main { play }
import ./systems
import ./helpers/accounts { invited, signed_in }
import ./helpers/contents { add_system, save_system, system_named, with_example }
import ./helpers/tabs { counts, offered, reader_tab, sign_in_by_form, sign_out }

with scenarios, test_tabs

test "an admin loads the example from the empty binder, and a reader isn't offered that" {
  play(() => {
    expect not reader_tab("rae").is_visible("Load the example")
    tab = signed_in("admin").open_tab("/")
    tab.click("Load the example")
    expect tab.has_text(css("dialog"), "made up, and so are its systems and the links between them")
    expect tab.has_text(css("dialog"), "press Remove the example, under Departments")
    tab.click("Load it")
    expect counts(tab) == ["10", "0", "0"] and tab.count(css(".badge", text: "Example")) == 10
  })
}

test "one tick moves every task to its first workaround that still works" {
  play(() => {
    _ = with_example()
    tab = reader_tab("rae")
    tab.click("Hospital network")
    expect tab.texts(css("article h4")) == [
      "Call Imaging on the red phone",
      "View it at the scanner",
      "Tell the person in charge of your area",
      "Call the ward's red phone",
      "Send it by tube with a paper form",
      "Use the cabinet's override",
      "Radio the elevator marshal",
      "Radio the porters' lodge",
      "Tell the person in charge of your area",
      "Leave a paper requisition",
    ]
    expect counts(tab) == ["2", "6", "2"]
    expect tab.is_visible("Down: Hospital network. That takes out 13 other systems.")
    expect tab.count(css(".tick", showing: "Also down")) == 13
  })
}

test "a skipped workaround says why, and its steps aren't shown" {
  play(() => {
    tab = with_example().open_tab("/")
    tab.click("Hospital network")
    porter = "article[aria-label='Reach a porter']"
    expect tab.texts(css("{porter} .status")) == ["Choice 3 of 4"]
    expect tab.texts(css("{porter} .ruled-out")) == [
      "Book on a ward smartphone needs Porter dispatch → Staff sign-in → Hospital network",
      "Page the head porter needs Pagers → Desk phones → Hospital network",
    ]
    expect tab.texts(css("{porter} .steps li")) == [
      "Take the radio from the downtime box.",
      "Call the lodge on channel 2.",
      "Give your ward and the job, but no names.",
    ]
    expect tab.texts(css("{porter} .needs")) == ["Needs Two-way radios"]
    expect tab.attribute("Pagers", "aria-description") == "Down with Hospital network"

    // This one also needs the records, which are down by a longer chain.
    expect tab.is_visible("Reprint from the records needs Printers → Hospital network")
  })
}

test "ticks add up, last through a reload, and can be taken back" {
  play(() => {
    tab = with_example().open_tab("/")
    for system in ["Wi-Fi", "Desk phones", "Two-way radios"] { tab.click(system) }
    wait(3h)
    tab.reload()
    expect offered(tab, "Reach a porter") == "Send a runner to the lodge"
    expect tab.is_visible("First ticked 3 hours ago")
    tab.click("Desk phones")
    expect offered(tab, "Reach a porter") == "Page the head porter"
    tab.click("Clear ticks")
    expect counts(tab) == ["10", "0", "0"]
  })
}

test "a reader narrows the list by words, by department and by standing" {
  play(() => {
    tab = with_example().open_tab("/")
    tab.click("Hospital network")
    tab.type("Find a task", "PHONE urgent")
    expect tab.texts(css("h3")) == ["Request an urgent X-ray", "Report an urgent result"]
    tab.type("Find a task", "")
    tab.type("Department", "Laboratory")
    expect counts(tab) == ["1", "1", "1"]
    tab.click("No workaround left 1")
    expect tab.texts(css("h3")) == ["Print specimen labels"] and counts(tab) == ["1", "1", "1"]
    tab.click("Clear ticks")
    expect tab.is_visible("No task matches.")
    tab.visit("/?department=gone")
    expect tab.count(css("h3")) == 10
  })
}

test "one reader's ticks don't reach another, even the next person at the same computer" {
  play(() => {
    _ = (with_example(), invited("rae"))
    (ward_computer, elsewhere) = (open_tab("/"), reader_tab("sam"))
    sign_in_by_form(ward_computer, "rae", "a-password")
    ward_computer.click("Essential power")
    elsewhere.click("Two-way radios")
    wait(1m)
    elsewhere.reload()
    expect counts(ward_computer) == ["0", "6", "4"] and counts(elsewhere) == ["10", "0", "0"]
    expect not ward_computer.is_checked("Two-way radios")

    sign_out(ward_computer)
    sign_in_by_form(ward_computer, "sam", "a-password")
    expect counts(ward_computer) == ["10", "0", "0"]
  })
}

test "an open binder goes on working when the server can't be reached" {
  play(() => {
    tab = with_example().open_tab("/")
    tab.set_network(:offline)
    wait(10m)
    tab.click("Hospital network")
    tab.type("Department", "Portering")
    wait(10m)
    tab.click("Two-way radios")
    expect tab.texts(css("h4"))
      == ["Tell the person in charge of your area", "Send a runner to the lodge"]
  })
}

test "ticks work on a device whose storage is full" {
  play(() => {
    tab = with_example().open_tab("/")
    tab.set_storage_full(true)
    tab.click("Hospital network")
    tab.click("Two-way radios")
    expect offered(tab, "Reach a porter") == "Send a runner to the lodge"
  })
}

test "a link that's recorded during an outage takes a workaround off a reader's screen" {
  play(() => {
    (admin, tab) = (with_example(), reader_tab("rae"))
    tab.click("Hospital network")
    save_system(admin, "Two-way radios", it => it.relies_on = ["wifi"])
    expect becomes_true(2s, () => offered(tab, "Reach a porter") == "Send a runner to the lodge")
  })
}

test "a long list of systems can be searched, and ticks that it hides still count" {
  play(() => {
    admin = with_example()
    _ = add_system(admin, "Fax")
    tab = admin.open_tab("/")
    tab.click("Wi-Fi")
    tab.type("Find a system", "pager")
    expect tab.texts(css(".tick span")) == ["Pagers"]
    tab.click("Pagers")
    expect offered(tab, "Reach a porter") == "Radio the porters' lodge"
  })
}

test "a reader's tabs share their ticks, and going back doesn't bring old ones with it" {
  play(() => {
    _ = (with_example(), invited("rae"))
    first = open_tab("/")
    sign_in_by_form(first, "rae", "a-password")
    for system in ["Wi-Fi", "Pagers", "Pagers"] { first.click(system) }
    first.click("Reach a porter")
    second = open_tab("/")
    for system in ["Wi-Fi", "Pagers"] { second.click(system) }
    first.back()
    if each(false, true) { first.reload() }
    for tab in [first, second] { expect tab.texts(css(".ticked span")) == ["Pagers"] }
  })
}

test "a tick on a system that's then removed is dropped, and doesn't date the next outage" {
  set_time_limit(2m)
  play(() => {
    admin = with_example()
    _ = add_system(admin, "Fax")
    tab = admin.open_tab("/")
    tab.click("Fax")
    admin.send(Server.systems.remove(Seen.of(system_named(admin, "Fax"))))
    wait(5h)
    expect tab.is_visible("Nothing is ticked.")
    tab.click("Pagers")
    wait(2h)
    expect tab.is_visible("Down: Pagers.") and tab.is_visible("First ticked 2 hours ago")
  })
}

test "an old tick that's taken back doesn't date the ones that are left" {
  set_time_limit(2m)
  play(() => {
    tab = with_example().open_tab("/")
    tab.click("Wi-Fi")
    wait(5h)
    for system in ["Pagers", "Wi-Fi"] { tab.click(system) }
    wait(2h)
    expect tab.is_visible("Down: Pagers.") and tab.is_visible("First ticked 2 hours ago")
  })
}

test "the age that's shown is that of the oldest tick that still counts" {
  set_time_limit(3m)
  names: List<Name> = ["Fax", "Telex", "Tannoy"]
  var rng = random.new(u32(each(0..6)))
  play(() => {
    admin = with_example()
    for name in names { _ = add_system(admin, name) }
    tab = admin.open_tab("/")
    var hour_ticked = Map<Text, Int>()
    for hour in [0, 2, 4, 6, 8, 10, 12, 14] {
      name = names[rng.below(3)]
      is_replaced = rng.below(4) == 0
      if is_replaced {
        admin.send(Server.systems.remove(Seen.of(system_named(admin, name))))
        _ = add_system(admin, name)
      } else {
        tab.click(name)
      }

      if hour_ticked.swap_remove(name) is none and not is_replaced { hour_ticked[name] = hour }
      move_clock(2h)
      tab.reload()
      oldest = hour_ticked.values().min()
      expect tab.texts(css(".situation small"))
        == if oldest is some(at) { ["First ticked {hour + 2 - at} hours ago"] } else { [] }
    }
  })
}

fn tick_on_a_phone(tab: BrowserTab, system: Str) {
  tab.click("Tick what's down")
  tab.click(css("dialog [aria-label='{system}']"))
  tab.click("Show the workarounds")
}

fn are_counts_whole(tab: BrowserTab, width: Int) -> Bool {
  tab.bounding_boxes(css(".counts button")).all(it => it.x >= 0 and it.x + it.width <= F64(width))
    and not tab.overflows_horizontally(css("html, .counts, .counts button"))
}

test "on a phone, a reader sees all three counts, and that they ticked just now" {
  play(() => {
    _ = with_example()
    tab = reader_tab("rae")
    tab.resize(390, 800)
    expect counts(tab) == ["10", "0", "0"] and are_counts_whole(tab, 390)
    tick_on_a_phone(tab, "Hospital network")
    expect counts(tab) == ["2", "6", "2"]
    expect are_counts_whole(tab, 390) and tab.is_visible("First ticked just now")
  })
}

test "the counts are whole at any width, with nothing to scroll sideways" {
  set_time_limit(2m)
  play(() => {
    tab = with_example().open_tab("/")
    if each(false, true) { tab.click("Hospital network") }
    for width in 320..=1_040 by 20 {
      tab.resize(width, 800)
      expect are_counts_whole(tab, width)
    }
  })
}

test "a tick was made just now for its first minute, and then has an age" {
  set_time_limit(2m)
  play(() => {
    tab = with_example().open_tab("/")
    wait(each(0s, 25s))
    for system in ["Pagers", "Wi-Fi"] {
      tab.click(system)
      if system == "Wi-Fi" { tab.click("Pagers") }
      wait(2s)
      for seconds in 2..120 by 10 {
        age = if seconds < 60 { "just now" } else { "1 minute ago" }
        expect tab.texts(css(".situation small")) == ["First ticked {age}"]
        if seconds == 32 and system == "Wi-Fi" { tab.reload() }
        wait(10s)
      }
    }
  })
}
