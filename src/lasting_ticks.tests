// A session's ending never by itself loses a reader's ticks.
import test_tabs { BrowserTab, open_tab }
import server/scenarios { anonymous, becomes_true, checkpoint, move_clock, wait }
import ./account
import ./main { play }
import ./people
import ./reset
import ./helpers/accounts { invited, mailed_code, sign_in_on_20_browsers, signed_in }
import ./helpers/contents { with_example }
import ./helpers/tabs { counts, shows_only_the_sign_in, sign_in_by_form, sign_out }

with scenarios, test_tabs

// Returns Rae's tab on the ward's computer, and her id.
fn tick_as_rae() -> (BrowserTab, Text) {
  (_, (_, rae_id), tab) = (with_example(), invited("rae"), open_tab("/"))
  sign_in_by_form(tab, "rae", "a-password")
  tab.click("Hospital network")
  expect counts(tab) == ["2", "6", "2"]
  (tab, rae_id)
}

fn has_no_ticks(tab: BrowserTab) -> Bool {
  tab.is_visible("Nothing is ticked.") and counts(tab) == ["10", "0", "0"]
}

test "a reader whose account signs in on 20 more browsers reloads, signs in, and has her ticks" {
  play(() => {
    (tab, _) = tick_as_rae()
    wait(10m)
    sign_in_on_20_browsers("rae")
    tab.reload()
    expect shows_only_the_sign_in(tab)
    sign_in_by_form(tab, "rae", "a-password")
    expect tab.is_checked("Hospital network") and counts(tab) == ["2", "6", "2"]
    expect tab.is_visible("First ticked 10 minutes ago")
  })
}

test "someone else's signing in erases them, and so does her own signing out" {
  play(() => {
    ((tab, _), _) = (tick_as_rae(), invited("sam"))
    wait(10m)
    sign_in_on_20_browsers("rae")
    tab.reload()
    sign_in_by_form(tab, "sam", "a-password")
    expect has_no_ticks(tab)
    sign_out(tab)
    sign_in_by_form(tab, "rae", "a-password")
    expect has_no_ticks(tab)
    tab.click("Pagers")
    sign_out(tab)
    sign_in_by_form(tab, "rae", "a-password")
    expect has_no_ticks(tab)
  })
}

// Each way that a session ends without a sign-out.
type Ending = crowded_out | expired | disabled_for_a_while | password_changed | password_reset

// Returns the password that Rae then has.
fn end_session(ending: Ending, rae_id: Text) -> Text {
  match ending {
    :crowded_out => sign_in_on_20_browsers("rae")
    :expired => {
      move_clock(24h * 31)
      wait(1m)  // An open page redraws an age once a minute, so it hasn't seen that jump till then.
    }
    :disabled_for_a_while => for is_disabled in [true, false] {
      signed_in("admin").send(Server.people.set_disabled(rae_id, is_disabled))
    }
    :password_changed => {
      signed_in("rae").send(Server.account.change_password("a-password", "a-new-password"))
      return "a-new-password"
    }
    :password_reset => anonymous().send(Server.reset.set_password(reset_code("rae"), "a-password"))
  }

  "a-password"
}

fn reset_code(name: Str) -> Text {
  wait(11m)  // Links are at least ten minutes apart.
  since = checkpoint()
  anonymous().send(Server.reset.send_link("{name}@example.com"))
  mailed_code(name, since)
}

fn open_reset_link(name: Str, password: Str) -> BrowserTab {
  tab = open_tab("/reset#{reset_code(name)}")
  tab.type("Password", password)
  tab.click("Set password")
  tab.click("Sign in with it")
  tab
}

// Each way to get from an ended session to the sign-in form.
type Way = same_page | reloaded | reopened | second_tab | as_a_visitor | reset_link

fn go_to_sign_in(tab: BrowserTab, way: Way, password: Str) -> BrowserTab {
  match way {
    :same_page => {}
    :reloaded => tab.reload()
    :reopened => {
      tab.close()
      return open_tab("/")
    }
    :second_tab => return open_tab("/")
    :as_a_visitor => tab.click("Continue as a visitor")
    :reset_link => return open_reset_link("rae", password)
  }

  tab
}

test "however a session ends, and however its reader comes back, she has her ticks and their age" {
  set_time_limit(3m)
  (ending, way) = (each(Ending.all), each(Way.all))
  play(() => {
    (first, rae_id) = tick_as_rae()
    wait(1h)
    password = end_session(ending, rae_id)
    expect becomes_true(5m, () => first.is_visible("Your session has ended."))
    tab = go_to_sign_in(first, way, password)
    expect shows_only_the_sign_in(tab)
    sign_in_by_form(tab, "rae", password)
    expect tab.is_checked("Hospital network") and counts(tab) == ["2", "6", "2"]
    expect tab.is_visible("First ticked 1 {if ending is :expired { "month" } else { "hour" }} ago")
  })
}

test "a reader who resets her password where she's signed in keeps her ticks, and nobody gets them" {
  name = each("rae", "sam")
  play(() => {
    _ = (tick_as_rae(), invited("sam"))
    tab = open_reset_link(name, "a-new-password")
    expect shows_only_the_sign_in(tab)
    sign_in_by_form(tab, name, "a-new-password")
    expect counts(tab) == if name == "rae" { ["2", "6", "2"] } else { ["10", "0", "0"] }
  })
}

test "another account's sign-in erases them even if its own session then ends, but a failed one doesn't" {
  password = each("a-password", "a-wrong-one")
  play(() => {
    ((tab, _), _) = (tick_as_rae(), invited("sam"))
    sign_in_on_20_browsers("rae")
    tab.reload()
    sign_in_by_form(tab, "sam", password)
    sign_in_on_20_browsers("sam")
    tab.reload()
    sign_in_by_form(tab, "rae", "a-password")
    expect counts(tab) == if password == "a-password" { ["10", "0", "0"] } else { ["2", "6", "2"] }
  })
}
