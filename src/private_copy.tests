// Nobody is shown another account's copy or ticks, or a copy after signing out.
import test_tabs { BrowserTab, css }
import server/scenarios { becomes_true, checkpoint, kill, wait }
import ./main { play }
import ./people
import ./helpers/accounts { invited, mailed_code, sign_in_on_20_browsers }
import ./helpers/contents { with_example }
import ./helpers/tabs {
  counts, notice, opened, press, reader_tab, reload_offline, shows_nothing_of_the_binder,
  shows_only_the_sign_in, sign_in_by_form, sign_out, signed_in_tab,
}

with scenarios, test_tabs

fn has_no_copy(tab: BrowserTab) -> Bool {
  tab.is_visible("The server can't be reached, and there's no copy to show")
    and tab.is_visible("Use your ward's paper copy, from the downtime box.")
    and shows_nothing_of_the_binder(tab)
}

fn press_sign_out(tab: BrowserTab) {
  sign_out(tab)
  wait(2s)
}

fn is_warned(tab: BrowserTab) -> Bool {
  tab.has_text(css("dialog"), "can't be opened again on this device until the server is back")
}

test "signing out with no server warns first, and then erases the copy in every tab" {
  set_time_limit(2m)
  play(() => {
    (_, _, tab) = (with_example(), invited("sam"), reader_tab("rae"))
    for link in ["Hospital network", "Review", "Binder"] { tab.click(link) }
    reload_offline(tab)
    other = opened("rae", "/paper")
    press_sign_out(tab)
    expect is_warned(tab)
    tab.click("Cancel")
    reload_offline(tab)
    expect counts(tab) == ["2", "6", "2"] and notice(tab).size == 1

    press_sign_out(tab)
    tab.click("Sign out anyway")
    wait(10s)

    // With no service worker, a scene's tabs now wait for the server before they load a page.
    expect shows_nothing_of_the_binder(tab) and shows_nothing_of_the_binder(other)
    reload_offline(tab)
    expect has_no_copy(tab)
    tab.back()
    wait(5s)
    expect has_no_copy(tab)

    tab.set_network(:ok)
    expect becomes_true(1m, () => shows_only_the_sign_in(other))
    tab.visit("/")
    expect shows_only_the_sign_in(tab)
    sign_in_by_form(tab, "sam", "a-password")
    wait(10s)
    reload_offline(tab)
    expect notice(tab).size == 1 and counts(tab) == ["10", "0", "0"]
  })
}

test "an open binder warns of signing out as soon as its server has gone, and not before" {
  play(() => {
    (_, tab) = (with_example(), reader_tab("rae"))
    is_gone = each(false, true)
    if is_gone { kill() }
    press_sign_out(tab)
    expect if is_gone { is_warned(tab) } else { shows_only_the_sign_in(tab) }
  })
}

test "a disabled reader's copy opens until her browser hears, and never after" {
  play(() => {
    (admin, (_, rae_id), first) = (with_example(), invited("rae"), signed_in_tab("rae"))
    first.set_network(:offline)
    first.close()
    admin.send(Server.people.set_disabled(rae_id, true))

    tabs = ["/", "/paper"].map(it => opened("rae", it))
    expect tabs.all(it => notice(it).size == 1)
    tabs[0].set_network(:ok)
    expect becomes_true(1m, () => tabs.all(shows_only_the_sign_in))
    reload_offline(tabs[0])
    expect has_no_copy(tabs[0]) and has_no_copy(opened("rae", "/review"))
    expect shows_nothing_of_the_binder(tabs[1])
  })
}

// Sam's session ends under his open binder, or while it's closed.
fn end_sams_session(is_open: Bool) -> BrowserTab {
  first = reader_tab("sam")
  first.click("Hospital network")
  if not is_open { first.close() }
  sign_in_on_20_browsers("sam")
  if not is_open { return opened("sam", "/") }
  expect becomes_true(1m, () => first.is_visible("Your session has ended."))
  first
}

test "once a session is known to have ended, there's no copy until that account signs in again" {
  set_time_limit(2m)
  play(() => {
    (_, tab) = (with_example(), end_sams_session(each(false, true)))
    expect shows_only_the_sign_in(tab)
    reload_offline(tab)
    expect has_no_copy(tab)
    tab.set_network(:ok)
    expect becomes_true(1m, () => shows_only_the_sign_in(tab))
    sign_in_by_form(tab, "sam", "a-password")
    wait(1s)
    reload_offline(tab)
    expect notice(tab).size == 1 and counts(tab) == ["2", "6", "2"]
  })
}

// Storage is full from then on, so a copy that opened could only be Sam's. A scene's browser
// doesn't erase his files as a real one does, so test/no_server.py checks that.
test "the next person to sign in isn't shown the last one's copy" {
  play(() => {
    (_, _, tab) = (with_example(), invited("rae"), end_sams_session(false))
    tab.set_storage_full(true)
    sign_in_by_form(tab, "rae", "a-password")
    wait(10s)
    expect counts(tab) == ["10", "0", "0"]
    reload_offline(tab)
    expect has_no_copy(tab)
  })
}

test "accepting an invitation at a reader's computer signs her out, which erases her copy" {
  play(() => {
    (admin, tab, since) = (with_example(), reader_tab("rae"), checkpoint())
    expect tab.stored_file("binder") is not none
    admin.send(Server.people.invite("sam", "sam@example.com", :reader))
    tab.visit("/reset#{mailed_code("sam", since)}")
    tab.type("Password", "a-password")
    for button in ["Set password", "Sign in with it"] { press(tab, button) }
    expect shows_only_the_sign_in(tab)
    kill()
    reload_offline(tab)
    expect has_no_copy(tab)
  })
}
