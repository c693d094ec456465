// An open binder goes on working when its server can't be reached, which is when it's needed most.
import test_tabs { BrowserTab }
import server/scenarios { kill, wait }
import ./binder_screen { offered }
import ./example { with_example }
import ./main { play }
import ./routine_tasks { task_named }

with scenarios, test_tabs

// A device may know that it's offline, or only that nothing answers.
type Cut = offline | dead_server

fn cut_off(tab: BrowserTab, cut: Cut) {
  match cut {
    :offline => tab.set_network(:offline)
    :dead_server => kill()
  }
}

fn check_binder_works(tab: BrowserTab) {
  tab.click("Binder")
  wait(10s)  // The page tries the server before it draws from what it has.
  expect tab.is_visible("What to do now")
  tab.click("Hospital network")
  expect offered(tab, "Reach a porter") == "Radio the porters' lodge"
}

test "a reader who was changing their password as the server failed still has the binder" {
  play(() => {
    tab = with_example().open_tab("/")
    tab.click("Account")
    tab.click("Change password")
    kill()
    check_binder_works(tab)
  })
}

test "whichever screen was open when the server was lost, the binder is a click away" {
  set_time_limit(3m)
  cut = each(Cut.all)
  address = each(
    "/",
    "/paper",
    "/review",
    "/tasks",
    "/tasks/new",
    "/tasks/ID",
    "/tasks/ID/edit",
    "/tasks/gone",
    "/systems?show=list",
    "/systems/radios",
    "/departments",
    "/people",
    "/account",
  )

  play(() => {
    admin = with_example()
    tab = admin.open_tab(address.replace("ID", task_named(admin, "View a scan").id))
    cut_off(tab, cut)
    check_binder_works(tab)
  })
}

test "no link in the bar loses the binder, even if its own screen can't be drawn" {
  set_time_limit(3m)
  link = each("Tasks", "Review", "Systems", "Departments", "People")
  play(() => {
    tab = with_example().open_tab("/")
    kill()
    tab.click(link)
    wait(6m)  // This is longer than the page keeps a screen for Back.
    check_binder_works(tab)
  })
}

test "an editor who confirms a task after the server has died can still get back to the binder" {
  play(() => {
    tab = with_example().open_tab("/")
    tab.click("View a scan")
    kill()
    tab.click("Still correct")
    wait(10m)
    check_binder_works(tab)
  })
}
