// A tab that has fallen behind shows the newest binder that its device has. A scene can't freeze a
// tab, so here another browser's copy is stored under it, and test/no_server.py freezes a real one.
import calls { Edit }
import test_tabs { BrowserTab, css, open_tab }
import server/scenarios { TestClient, becomes_true, start, wait }
import ../share/model { SystemDetails }
import ./account { sign_in_by_form }
import ./binder_screen { offered }
import ./example { with_example }
import ./main { play }
import ./opening_the_copy { counts, notice, reader_tab }
import ./systems { system_named }

with scenarios, test_tabs

fn set_red_phones(admin: TestClient, relies_on: List<Text>) {
  phones = system_named(admin, "Red emergency phones")
  linked = SystemDetails { ..phones.details, relies_on }
  _ = admin.send(Server.systems.update(phones.id, Edit.of(phones.details, linked)))
}

// What another of Rae's tabs would store now.
fn fresh_copy() -> List<u8> {
  other = open_tab("/", browser: "other")
  if other.is_visible("Sign in") { sign_in_by_form(other, "rae", "a-password") }
  wait(3s)
  stored = other.stored_file("binder") else panic("no copy")
  other.close()
  stored.body
}

test "a tab that wakes with no server shows the newer copy, under its own ticks and search" {
  play(() => {
    (admin, tab) = (with_example(), reader_tab("rae"))
    tab.click("Hospital network")
    expect counts(tab) == ["2", "6", "2"]
    tab.type("Find a task", "x-ray")
    tab.set_network(:offline)
    wait(3m)
    set_red_phones(admin, ["network"])
    tab.store_file("binder", fresh_copy())

    wait(1m)
    expect offered(tab, "Request an urgent X-ray") == "Tell the person in charge of your area"
    expect notice(tab) == ["Offline copy, as of Mar 1, 2027, 9:03 AM."]
    expect tab.value("Find a task") == "x-ray"
    tab.type("Find a task", "")
    expect counts(tab) == ["2", "4", "4"]
  })
}
