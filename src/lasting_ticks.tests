// A session's ending never by itself loses a reader's ticks.
import test_tabs { BrowserTab, css, open_tab }
import server/scenarios { becomes_true, wait }
import ./account { sign_in_by_form, signed_in }
import ./example { with_example }
import ./main { play }
import ./people { invited }

with scenarios, test_tabs

// Returns Rae's tab on the ward's computer, and her id.
fn tick_as_rae() -> (BrowserTab, Text) {
  (_, (_, rae_id), tab) = (with_example(), invited("rae"), open_tab("/"))
  sign_in_by_form(tab, "rae", "a-password")
  tab.click("Hospital network")
  expect counts(tab) == ["2", "6", "2"]
  (tab, rae_id)
}

fn counts(tab: BrowserTab) -> List<Text> { tab.texts(css(".counts strong")) }

fn sign_in_on_20_browsers(name: Str) {
  for _ in 0..20 { _ = signed_in(name) }
}

fn sign_out(tab: BrowserTab) {
  tab.click("Account")
  tab.click("Sign out")
}

fn has_no_ticks(tab: BrowserTab) -> Bool {
  tab.is_visible("Nothing is ticked.") and counts(tab) == ["10", "0", "0"]
}

fn shows_only_the_sign_in(tab: BrowserTab) -> Bool {
  tab.is_visible("Sign in") and not tab.screen().contains("Hospital network") and counts(tab) == []
}

test "a reader whose account signs in on 20 more browsers reloads, signs in, and has her ticks" {
  play(() => {
    (tab, _) = tick_as_rae()
    wait(10m)
    sign_in_on_20_browsers("rae")
    tab.reload()
    expect shows_only_the_sign_in(tab)
    sign_in_by_form(tab, "rae", "a-password")
    expect tab.is_checked("Hospital network") and counts(tab) == ["2", "6", "2"]
    expect tab.is_visible("First ticked 10 minutes ago")
  })
}

test "someone else's signing in erases them, and so does her own signing out" {
  play(() => {
    ((tab, _), _) = (tick_as_rae(), invited("sam"))
    wait(10m)
    sign_in_on_20_browsers("rae")
    tab.reload()
    sign_in_by_form(tab, "sam", "a-password")
    expect has_no_ticks(tab)
    sign_out(tab)
    sign_in_by_form(tab, "rae", "a-password")
    expect has_no_ticks(tab)
    tab.click("Pagers")
    sign_out(tab)
    sign_in_by_form(tab, "rae", "a-password")
    expect has_no_ticks(tab)
  })
}
