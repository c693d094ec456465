// Opening the binder with no server. A scene only stands in for the service worker while its
// browser is offline, so test/no_server.py has the server that's stopped, failing or silent.
import test_tabs { BrowserTab, css }
import server/scenarios { becomes_true, move_clock, wait }
import ./main { play }
import ./helpers/accounts { invited }
import ./helpers/contents { all_tasks, save_system, task_named, with_example }
import ./helpers/tabs { counts, notice, offered, opened, reader_tab, reload_offline, signed_in_tab }

with scenarios, test_tabs

fn close_and_go_offline(tab: BrowserTab) {
  tab.set_network(:offline)
  tab.close()
}

const as_of_nine: Text = "Offline copy, as of Mar 1, 2027, 9:00 AM."

test "a reader who only ever opened Review has the binder, her ticks and every screen" {
  play(() => {
    porter = task_named(with_example(), "Reach a porter").id
    first = reader_tab("rae", "/review")
    wait(10s)
    close_and_go_offline(first)

    tab = opened("rae", "/")
    expect notice(tab) == [as_of_nine]
    tab.click("Hospital network")
    expect tab.is_visible("Down: Hospital network. That takes out 13 other systems.")
    expect counts(tab) == ["2", "6", "2"]
    tab.click("Two-way radios")
    for _ in 0..2 {
      expect counts(tab) == ["2", "5", "3"] and notice(tab) == [as_of_nine]
      expect offered(tab, "Reach a porter") == "Send a runner to the lodge"
      reload_offline(tab)
    }

    tabs = ["/tasks/{porter}", "/review", "/paper"].map(it => opened("rae", it))
    expect tabs.all(it => notice(it) == [as_of_nine])
    expect tabs[0].count(css(".ruled-out")) == 3
    expect tabs[0].texts(css("h3")) == ["Send a runner to the lodge"]
    expect tabs[1].texts(css("h3")).sorted() == [
      "Move a bed between floors",
      "Order from an outside supplier",
      "Print specimen labels",
      "View a scan",
    ]
    expect tabs[2].count(css("h3")) == 10
  })
}

// This is written out, so that it stays as the releases so far have stored it.
const earlier_copy = `
  {"contents":{
  "systems":[{"id":"fax","is_example":true,
    "details":{"name":"Fax","kind":"operations","note":"","relies_on":[]}}],
  "departments":[{"id":"wards","name":"Wards","editor_names":["Eve"]}],
  "tasks":[{"id":"tea","department_id":"wards","checked":null,"details":{"title":"Order tea",
    "workarounds":[{"id":"1","title":"Fax the kitchen","steps":"","needs":["fax"]}]}}]
  },"as_of":"2027-02-27T14:30:00.081062Z","reader_name":"Ada","is_admin":true}
  `

test "a copy that an earlier release stored opens, with its time, its labels and its reader's bar" {
  play(() => {
    tab = signed_in_tab("admin")
    tab.set_network(:offline)
    tab.store_file("binder", earlier_copy.bytes)
    reload_offline(tab)
    expect notice(tab) == ["Offline copy, as of Feb 27, 2027, 2:30 PM."]
    expect offered(tab, "Order tea") == "Fax the kitchen"
    expect tab.count(css("article .badge, .tick .example", text: "Example")) == 2
    expect tab.texts(css(".account-name")) == ["Ada"] and tab.is_visible("People")
  })
}

test "the paper copy prints the copy's time, and not the day that it's printed" {
  play(() => {
    (_, tab) = (with_example(), reader_tab("rae", "/paper"))
    tab.set_network(:offline)
    move_clock(24h * 8)
    reload_offline(tab)
    tab.set_printing(true)
    expect notice(tab) == ["Offline copy, as of Mar 1, 2027, 9:00 AM, over a week old."]
    expect tab.has_text(css("hgroup"), "Paper copy of Mar 1, 2027.")
  })
}

test "the copy's time stays in sight on a scrolled screen, and nothing covers the links" {
  play(() => {
    (_, tab) = (with_example(), reader_tab("rae"))
    tab.resize(each(390, 1_280), 800)
    reload_offline(tab)
    tab.scroll_by(css("h1"), 0.0, 900.0)
    wait(30s)
    (bar, box) =
      (tab.bounding_box(css(".shell > header")), tab.bounding_box(css(".offline-notice")))
    expect tab.bounding_box(css("h1")).y < 0.0 and (box.y - bar.height).abs() < 1.0
    expect not tab.screen().contains("couldn't be brought up to date")

    // The same notice comes back if the server is lost once more.
    tab.set_network(:ok)
    expect becomes_true(1m, () => notice(tab) == [])
    tab.set_network(:offline)
    expect becomes_true(1m, () => notice(tab).size == 1)
    wait(1s)
    expect not tab.screen().contains("couldn't be brought up to date")
  })
}

test "a copy is as of when it was last known to be current, warns after a week, and never expires" {
  set_time_limit(2m)
  play(() => {
    _ = (with_example(), invited("rae"))
    move_clock(48h)
    first = signed_in_tab("rae")
    wait(5h)
    close_and_go_offline(first)

    move_clock(24h)
    tab = opened("rae", "/")
    times: List<Text> = ["1:56", "1:57", "1:58", "1:59", "2:00"]
    as_of = times
        .map(it => "Offline copy, as of Mar 3, 2027, {it} PM")
        .first_where(it => { notice(tab) == ["{it}."] })
      else panic("the time is wrong")

    // This tab stays open as its copy turns a week old.
    move_clock(24h * 6 - 10m)
    wait(1m)
    expect notice(tab) == ["{as_of}."] and tab.count(css(".offline-notice[role=alert]")) == 0
    wait(10m)
    expect notice(tab) == ["{as_of}, over a week old."]
    expect tab.count(css(".offline-notice[role=alert]")) == 1

    move_clock(24h * 41)
    reload_offline(tab)
    expect notice(tab) == ["{as_of}, over a week old."] and counts(tab) == ["10", "0", "0"]
  })
}

test "when the server is back, the current binder replaces the copy under the same ticks and search" {
  play(() => {
    (admin, first) = (with_example(), reader_tab("rae"))
    first.click("Hospital network")
    close_and_go_offline(first)
    save_system(admin, "Red emergency phones", it => it.relies_on = ["network"])

    tab = opened("rae", "/")
    expect counts(tab) == ["2", "6", "2"] and notice(tab) == [as_of_nine]
    tab.type("Find a task", "x-ray")
    wait(3m)
    tab.set_network(:ok)
    expect becomes_true(1m, () => notice(tab) == [])
    expect tab.value("Find a task") == "x-ray" and tab.is_focused("Find a task")
    expect offered(tab, "Request an urgent X-ray") == "Tell the person in charge of your area"
    tab.type("Find a task", "")
    expect tab.is_visible("Down: Hospital network. That takes out 14 other systems.")
    expect counts(tab) == ["2", "4", "4"]

    wait(10s)
    reload_offline(tab)
    expect counts(tab) == ["2", "4", "4"]
    expect notice(tab) == ["Offline copy, as of Mar 1, 2027, 9:03 AM."]
  })
}

test "the screens that change things need the server, and an unsaved task waits for it" {
  play(() => {
    (admin, tab) = (with_example(), signed_in_tab("admin", "/people"))
    scan = task_named(admin, "View a scan").id
    for link in ["Tasks", "New task"] { tab.click(link) }
    tab.type("Task", "Order linen")
    wait(1s)
    reload_offline(tab)
    expect tab.texts(css("h1")) == ["The task form needs the server"]

    other = opened("admin", "/tasks/{scan}/edit")
    expect other.texts(css("h1")) == ["The task form needs the server"]
    for link in ["People", "Departments", "Change password"] {
      if link == "Change password" { other.click("Account") }
      other.click(link)
      expect other.texts(css("h1")) == ["{link} needs the server"] and notice(other) == [as_of_nine]
    }

    tab.set_network(:ok)
    expect becomes_true(1m, () => tab.value("Task") == "Order linen")
    expect becomes_true(1m, () => other.is_visible("Current password"))
    expect all_tasks(admin).size == 10
  })
}

fn offers_a_change(tab: BrowserTab) -> Bool {
  tab.texts(css("main a, main button")).any(label => {
    ["New ", "Edit", "Remove", "Still correct", "Load the"].any(it => label.starts_with(it))
  })
}

test "no screen offers an admin a change from the copy, and each does once the server is back" {
  set_time_limit(2m)
  address = each("/", "/tasks", "/tasks/ID", "/review", "/systems", "/systems/radios")
  play(() => {
    // The reader's screen only offers a change while the binder is empty.
    id = if address == "/" { "" } else { task_named(with_example(), "View a scan").id }
    tab = signed_in_tab("admin", address.replace("ID", id))
    reload_offline(tab)
    expect notice(tab) == [as_of_nine] and not offers_a_change(tab)
    tab.set_network(:ok)
    expect becomes_true(1m, () => notice(tab) == [] and offers_a_change(tab))
  })
}
