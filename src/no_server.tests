// An open binder goes on working when its server can't be reached, which is when it's needed most.
import test_tabs { BrowserTab }
import server/scenarios { kill, wait }
import ./binder_screen { offered }
import ./example { with_example }
import ./main { play }

with scenarios, test_tabs

fn check_binder_works(tab: BrowserTab) {
  tab.click("Binder")
  wait(10s)  // The page tries the server before it draws from what it has.
  expect tab.is_visible("What to do now")
  tab.click("Hospital network")
  expect offered(tab, "Reach a porter") == "Radio the porters' lodge"
}

test "a reader who was changing their password as the server failed still has the binder" {
  play(() => {
    tab = with_example().open_tab("/")
    tab.click("Account")
    tab.click("Change password")
    kill()
    check_binder_works(tab)
  })
}
