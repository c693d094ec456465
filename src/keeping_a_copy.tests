// What a browser stores while it's connected.
import json { Json }
import test_tabs { BrowserTab, css, open_tab }
import server/scenarios { TestClient, becomes_true, wait }
import ../share/model { Binder }
import ./main { play }
import ./helpers/contents { add_system, contents_for, with_example }
import ./helpers/tabs { signed_in_tab }

with scenarios, test_tabs

data StoredCopy is Json { contents: Binder, as_of: Moment }

fn stored_copy(tab: BrowserTab) -> StoredCopy? {
  json.try_decode<StoredCopy>((try tab.stored_file("binder")).text())
}

fn stored_time(tab: BrowserTab) -> Moment { stored_copy(tab)?.as_of else panic("no copy") }

fn is_current(tab: BrowserTab, someone: TestClient) -> Bool {
  stored_copy(tab)?.contents == contents_for(someone)
}

test "on any screen, shown or hidden, the copy follows a change within ten seconds" {
  set_time_limit(2m)
  (address, is_hidden) = (each("/", "/review", "/people", "/account"), each(false, true))
  play(() => {
    (admin, tab) = (with_example(), signed_in_tab("admin", address))
    expect is_current(tab, admin)
    if is_hidden { tab.hide() }
    for name in ["Fax", "Telex"] {
      _ = add_system(admin, name)
      expect becomes_true(10s, () => is_current(tab, admin))
    }

    expect not (tab.stored_file("binder")?.text() else "@").contains("@")
  })
}

test "the copy keeps up with a binder that never stops changing" {
  play(() => {
    (admin, tab) = (with_example(), signed_in_tab("admin"))
    for n in 0..40 {
      _ = add_system(admin, "Fax {n}")
      wait(300ms)
    }

    expect (stored_copy(tab)?.contents.systems.size else 0) >= 50
  })
}

test "the copy's time is at most five minutes early, and stops when the server does" {
  set_time_limit(2m)
  play(() => {
    (_, tab) = (with_example(), signed_in_tab("admin"))
    if each(false, true) { tab.hide() }
    for _ in 0..12 {
      wait(45s)
      expect Clock.now() - 5m <= stored_time(tab) <= Clock.now()
    }

    tab.set_network(:offline)
    last_known = stored_time(tab)
    wait(6m)
    expect stored_time(tab) == last_known
  })
}

test "a tab whose answer was held up doesn't put it back over another tab's newer copy" {
  play(() => {
    (admin, behind) = (with_example(), signed_in_tab("admin"))
    wait(5s)
    behind.set_network(:late_reply(1900ms), only: "binder/contents")
    _ = add_system(admin, "Fax")
    wait(500ms)
    expect behind.is_visible("Fax") and not is_current(behind, admin)

    _ = add_system(admin, "Telex")
    ahead = open_tab("/review", browser: "admin")
    for _ in 0..50 {
      wait(100ms)
      expect is_current(ahead, admin)
    }
  })
}

test "a failed update leaves the last whole copy with its own time, until there's room" {
  play(() => {
    (admin, tab) = (with_example(), signed_in_tab("admin"))
    before = stored_copy(tab)
    tab.set_storage_full(true)
    _ = add_system(admin, "Fax")
    wait(3m)
    expect tab.is_visible("Fax") and stored_copy(tab) == before and before is not none
    expect tab.texts(css(".readiness"))
      == ["This device can't keep a current copy. Its storage may be full or blocked."]
    tab.set_storage_full(false)
    expect becomes_true(10s, () => is_current(tab, admin))

    // A scene has no service worker, so only test/no_server.py sees a device that's ready.
    expect tab.texts(css(".readiness"))
      == ["This device can't keep a current copy. Its browser won't store this page."]
  })
}

test "a copy that's damaged or lost is replaced, and a visitor gets none" {
  play(() => {
    (admin, tab, visitor) = (with_example(), signed_in_tab("admin"), open_tab("/"))
    if each(false, true) {
      tab.store_file("binder", "\{".bytes)
    } else {
      tab.store_file("binder", none)
    }

    expect becomes_true(10s, () => is_current(tab, admin))
    expect visitor.stored_file("binder") is none
  })
}
