// An open binder goes on working when its server can't be reached, which is when it's needed most.
import test_tabs { BrowserTab, css }
import server/scenarios { kill, wait }
import ./main { play }
import ./people
import ./helpers/contents { add_department, task_named, with_example }
import ./helpers/tabs { Cut, cut_off, offered }

with scenarios, test_tabs

fn check_binder_works(tab: BrowserTab) {
  tab.click("Binder")
  expect tab.is_visible("What to do now")
  tab.click("Hospital network")
  expect offered(tab, "Reach a porter") == "Radio the porters' lodge"
}

test "a reader who was changing their password as the server failed still has the binder" {
  play(() => {
    tab = with_example().open_tab("/")
    tab.click("Account")
    tab.click("Change password")
    kill()
    check_binder_works(tab)
  })
}

test "whichever screen was open when the server was lost, the binder is a click away" {
  set_time_limit(3m)
  cut = each(Cut.all)
  address = each(
    "/",
    "/paper",
    "/review",
    "/tasks",
    "/tasks/new",
    "/tasks/ID",
    "/tasks/ID/edit",
    "/tasks/gone",
    "/systems?show=list",
    "/systems/radios",
    "/departments",
    "/people",
    "/account",
  )

  play(() => {
    admin = with_example()
    tab = admin.open_tab(address.replace("ID", task_named(admin, "View a scan").id))
    cut_off(tab, cut)
    check_binder_works(tab)
  })
}

test "no link in the bar loses the binder, even if its own screen can't be drawn" {
  set_time_limit(3m)
  link = each("Tasks", "Review", "Systems", "Departments", "People")
  play(() => {
    tab = with_example().open_tab("/")
    kill()
    tab.click(link)
    wait(6m)  // This is longer than the page keeps a screen for Back.
    check_binder_works(tab)
  })
}

test "an editor who confirms a task after the server has died can still get back to the binder" {
  play(() => {
    tab = with_example().open_tab("/")
    tab.click("View a scan")
    kill()
    tab.click("Still correct")
    wait(10m)
    check_binder_works(tab)
  })
}

// Each way that the page has to save something.
table Save          | address: Str {
  add_task          | "/tasks/new"
  edit_task         | "/tasks/ID/edit"
  confirm_task      | "/tasks/ID"
  remove_task       | "/tasks/ID"
  add_system        | "/systems?show=list"
  edit_system       | "/systems/radios"
  remove_system     | "/systems/radios"
  add_department    | "/departments"
  edit_department   | "/departments"
  remove_department | "/departments"
  remove_example    | "/departments"
  invite            | "/people"
  set_role          | "/people"
  disable           | "/people"
  withdraw          | "/people"
  change_password   | "/account"
}

fn try_to(tab: BrowserTab, save: Save) {
  match save {
    :add_task => {
      tab.type("Department", "Imaging")
      tab.click("Needs no system for choice 1")
      fill_in(tab, ["Task", "What to do for choice 1"], "Add task")
    }
    :edit_task => fill_in(tab, ["Task"], "Save")
    :confirm_task => tab.click("Still correct")
    :remove_task => click_each(tab, ["Remove", "Remove task"])
    :add_system => {
      tab.click("New system")
      tab.type(css("dialog select"), "operations")
      fill_in(tab, ["Name"], "Add system")
    }
    :edit_system => {
      tab.click("Edit")
      fill_in(tab, ["Name"], "Save")
    }
    :remove_system => click_each(tab, ["Remove", "Remove system"])
    :add_department => {
      tab.click("New department")
      fill_in(tab, ["Name"], "Add department")
    }
    :edit_department => {
      tab.click("Edit Wards")
      fill_in(tab, ["Name"], "Save")
    }
    :remove_department => click_each(tab, ["Remove Wards", "Remove department"])
    :remove_example => click_each(tab, ["Remove the example", "Remove it"])
    :invite => {
      tab.click("Invite someone")
      fill_in(tab, ["Their name", "Their email"], "Invite")
    }
    :set_role => click_each(tab, ["Change zed@example.com", "Technical staff"])
    :disable => click_each(tab, ["Change zed@example.com", "Disable account"])
    :withdraw => click_each(tab, ["Change zed@example.com", "Withdraw invitation"])
    :change_password => fill_in(tab, ["Current password", "New password"], "Change password")
  }
}

fn fill_in(tab: BrowserTab, fields: [Str], button: Str) {
  for field in fields { tab.type(field, "anything@example.com") }
  tab.click(button)
}

fn click_each(tab: BrowserTab, buttons: [Str]) {
  for button in buttons { tab.click(button) }
}

test "no save that's waiting for a dead server keeps its tab from the binder" {
  set_time_limit(3m)
  save = each(Save.all)
  play(() => {
    (admin, _) = (with_example(), add_department("Wards"))
    admin.send(Server.people.invite("Zed", "zed@example.com", :reader))
    tab = admin.open_tab(save.address.replace("ID", task_named(admin, "View a scan").id))
    kill()
    try_to(tab, save)

    // A dialog can't be closed in the first 30 seconds of its save.
    wait(35s)
    if tab.is_visible(css("dialog")) { tab.click("Cancel") }
    check_binder_works(tab)
  })
}
