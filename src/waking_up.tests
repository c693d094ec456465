// A tab that has fallen behind shows the newest binder that its device has. A scene can't freeze a
// tab, so here another browser's copy is stored under it, and test/no_server.py freezes a real one.
import calls { Edit }
import test_server
import test_tabs { open_tab }
import server/scenarios { TestClient, becomes_true, wait }
import ../share/model { SystemDetails }
import ./account { sign_in_by_form }
import ./binder_screen { offered }
import ./example { with_example }
import ./main { play }
import ./opening_the_copy { counts, notice, reader_tab }
import ./systems { system_named }

with scenarios, test_tabs

fn set_red_phones(admin: TestClient, relies_on: List<Text>) {
  phones = system_named(admin, "Red emergency phones")
  linked = SystemDetails { ..phones.details, relies_on }
  _ = admin.send(Server.systems.update(phones.id, Edit.of(phones.details, linked)))
}

// What another of Rae's tabs would store now.
fn fresh_copy() -> List<u8> {
  other = open_tab("/", browser: "other")
  if other.is_visible("Sign in") { sign_in_by_form(other, "rae", "a-password") }
  wait(3s)
  stored = other.stored_file("binder") else panic("no copy")
  other.close()
  stored.body
}

test "a tab that wakes with no server shows the newer copy, under its own ticks and search" {
  play(() => {
    (admin, tab) = (with_example(), reader_tab("rae"))
    tab.click("Hospital network")
    expect counts(tab) == ["2", "6", "2"]
    tab.type("Find a task", "x-ray")
    tab.set_network(:offline)
    wait(3m)
    set_red_phones(admin, ["network"])
    tab.store_file("binder", fresh_copy())

    wait(1m)
    expect offered(tab, "Request an urgent X-ray") == "Tell the person in charge of your area"
    expect notice(tab) == ["Offline copy, as of Mar 1, 2027, 9:03 AM."]
    expect tab.value("Find a task") == "x-ray"
    tab.type("Find a task", "")
    expect counts(tab) == ["2", "4", "4"]
  })
}

// Each of these leaves the tab and the copy with different binders, or different times.
table History       | is_linked: Bool | minute: Str {
  copy_is_newer     | true            | "03"
  copy_is_the_same  | false           | "03"
  copy_undid_it     | false           | "03"
  copy_was_refused  | true            | "03"
  copy_is_damaged   | true            | "00"
  tab_heard_it_last | true            | "03"
}

test "with no server, a tab shows whichever is newer of its binder and the copy, with that one's time" {
  set_time_limit(3m)
  (history, is_hidden) = (each(History.all), each(false, true))
  play(() => {
    (admin, tab) = (with_example(), reader_tab("rae"))
    tab.click("Hospital network")
    if history is :copy_was_refused { tab.set_storage_full(true) }
    if history is :copy_undid_it | :copy_is_damaged { set_red_phones(admin, ["network"]) }
    wait(5s)
    if is_hidden { tab.hide() }
    if history is not :copy_was_refused and history is not :tab_heard_it_last {
      tab.set_network(:offline)
    }

    wait(3m)
    match history {
      :copy_is_newer | :copy_is_the_same | :copy_undid_it => {
        set_red_phones(admin, if history.is_linked { ["network"] } else { [] })
        tab.store_file("binder", fresh_copy())
      }
      :copy_was_refused => {
        set_red_phones(admin, ["network"])
        wait(10s)
      }
      :copy_is_damaged => tab.store_file("binder", "\{".bytes)

      // Another tab renews the copy, and this one then hears of a change but can't ask about it.
      :tab_heard_it_last => {
        tab.show()
        wait(2s)
        tab.store_file("binder", fresh_copy())
        wait(4500ms)
        tab.set_network(:lost_request(test_server.every_time), only: "/_calls/binder/contents")
        set_red_phones(admin, ["network"])
        expect becomes_true(1s, () => counts(tab) == ["2", "4", "4"])
      }
    }

    tab.set_network(:offline)
    wait(1m)
    tab.show()
    expect counts(tab).join(" ") == if history.is_linked { "2 4 4" } else { "2 6 2" }
    expect notice(tab) == ["Offline copy, as of Mar 1, 2027, 9:{history.minute} AM."]

    // The server's own binder takes over from either.
    set_red_phones(admin, ["radios"])
    tab.set_network(:ok)
    expect becomes_true(1m, () => notice(tab) == [] and counts(tab) == ["2", "6", "2"])
  })
}
