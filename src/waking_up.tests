// A tab that has fallen behind shows the newest binder that its device has. A scene can't freeze a
// tab, so here another browser's copy is stored under it, and test/no_server.py freezes a real one.
import test_server
import test_tabs { open_tab }
import server/scenarios { becomes_true, wait }
import ./main { play }
import ./helpers/contents { save_system, with_example }
import ./helpers/tabs { counts, notice, offered, reader_tab, sign_in_by_form }

with scenarios, test_tabs

const red_phones = "Red emergency phones"

// What another of Rae's tabs would store now.
fn fresh_copy() -> List<u8> {
  other = open_tab("/", browser: "other")
  if other.is_visible("Sign in") { sign_in_by_form(other, "rae", "a-password") }
  wait(3s)
  stored = other.stored_file("binder") else panic("no copy")
  other.close()
  stored.body
}

test "a tab that wakes with no server shows the newer copy, under its own ticks and search" {
  play(() => {
    (admin, tab) = (with_example(), reader_tab("rae"))
    tab.click("Hospital network")
    expect counts(tab) == ["2", "6", "2"]
    tab.type("Find a task", "x-ray")
    tab.set_network(:offline)
    wait(3m)
    save_system(admin, red_phones, it => it.relies_on = ["network"])
    tab.store_file("binder", fresh_copy())

    wait(1m)
    expect offered(tab, "Request an urgent X-ray") == "Tell the person in charge of your area"
    expect notice(tab) == ["Offline copy, as of Mar 1, 2027, 9:03 AM."]
    expect tab.value("Find a task") == "x-ray"
    tab.type("Find a task", "")
    expect counts(tab) == ["2", "4", "4"]
  })
}

// Each of these leaves the tab and the copy with different binders, or different times.
table History       | is_linked: Bool | minute: Str {
  copy_is_newer     | true            | "03"
  copy_is_the_same  | false           | "03"
  copy_undid_it     | false           | "03"
  copy_was_refused  | true            | "03"
  copy_is_damaged   | true            | "00"
  tab_heard_it_last | true            | "03"
}

test "with no server, a tab shows whichever is newer of its binder and the copy, with that one's time" {
  set_time_limit(3m)
  (history, is_hidden) = (each(History.all), each(false, true))
  play(() => {
    (admin, tab) = (with_example(), reader_tab("rae"))
    tab.click("Hospital network")
    if history is :copy_was_refused { tab.set_storage_full(true) }
    if history is :copy_undid_it | :copy_is_damaged {
      save_system(admin, red_phones, it => it.relies_on = ["network"])
    }

    wait(5s)
    if is_hidden { tab.hide() }
    if history is not :copy_was_refused and history is not :tab_heard_it_last {
      tab.set_network(:offline)
    }

    wait(3m)
    match history {
      :copy_is_newer | :copy_is_the_same | :copy_undid_it => {
        links: List<Text> = if history.is_linked { ["network"] } else { [] }
        save_system(admin, red_phones, it => it.relies_on = links)
        tab.store_file("binder", fresh_copy())
      }
      :copy_was_refused => {
        save_system(admin, red_phones, it => it.relies_on = ["network"])
        wait(10s)
      }
      :copy_is_damaged => tab.store_file("binder", "\{".bytes)

      // Another tab renews the copy, and this one then hears of a change but can't ask about it.
      :tab_heard_it_last => {
        tab.show()
        wait(2s)
        tab.store_file("binder", fresh_copy())
        wait(4500ms)
        tab.set_network(:lost_request(test_server.every_time), only: "/_calls/binder/contents")
        save_system(admin, red_phones, it => it.relies_on = ["network"])
        expect becomes_true(1s, () => counts(tab) == ["2", "4", "4"])
      }
    }

    tab.set_network(:offline)
    wait(1m)
    tab.show()
    expect counts(tab).join(" ") == if history.is_linked { "2 4 4" } else { "2 6 2" }
    expect notice(tab) == ["Offline copy, as of Mar 1, 2027, 9:{history.minute} AM."]

    // The server's own binder takes over from either.
    save_system(admin, red_phones, it => it.relies_on = ["radios"])
    tab.set_network(:ok)
    expect becomes_true(1m, () => notice(tab) == [] and counts(tab) == ["2", "6", "2"])
  })
}
