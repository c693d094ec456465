// Writing and changing a task through the page.
import calls { Edit, Seen }
import test_tabs { BrowserTab, css, open_tab }
import server/scenarios { wait }
import ./main { play }
import ./routine_tasks
import ./systems
import ./helpers/accounts { invited, sign_in_on_20_browsers }
import ./helpers/contents {
  add_editor, add_system, all_tasks, as_written, editor_of, set_editors, system_named, task_named,
  with_example,
}
import ./helpers/tabs { offered, open_task, pick, sign_in_by_form, sign_out }

with scenarios, test_tabs

fn begin_task(tab: BrowserTab) {
  tab.type("Task", "Order linen")
  tab.type("What to do for choice 1", "Email the laundry")
}

fn open_editor(title: Str) -> BrowserTab {
  tab = open_task(with_example(), title)
  tab.click("Edit")
  tab
}

test "an editor writes a task, sees its weak points as they type, and readers then get it" {
  play(() => {
    _ = with_example()
    tab = editor_of("Wards", "eve").0.open_tab("/tasks")
    tab.click("New task")
    expect tab.texts(css("select option")) == ["Wards"]
    begin_task(tab)
    pick(tab, "Systems it needs for choice 1", "Email")
    tab.click("Add a workaround")
    tab.type("What to do for choice 2", "Phone the laundry")
    tab.type("Steps for choice 2", "Dial 5100.\n\nAsk for a cart.")
    expect tab.count(css("summary")) == 0
    pick(tab, "Systems it needs for choice 2", "Desk phones")
    expect tab.texts(css("summary")) == ["Essential power", "Hospital network"]
    tab.click("Add task")
    expect tab.texts(css("h1")) == ["Order linen"]
    expect tab.texts(css(".steps li")) == ["Dial 5100.", "Ask for a cart."]

    reader = invited("rae").0.open_tab("/")
    reader.click("Internet link")
    expect offered(reader, "Order linen") == "Phone the laundry"
  })
}

test "a system that's typed but not picked isn't silently left out" {
  play(() => {
    admin = with_example()
    tab = open_task(admin, "View a scan")
    tab.click("Edit")
    tab.type("Systems it needs for choice 2", "Elev")
    tab.click("Save")
    expect tab.is_visible("Pick this system from the list, or clear what you typed.")
    expect task_named(admin, "View a scan").checked is none
  })
}

test "reordering and removing workarounds changes which is offered first" {
  play(() => {
    tab = open_editor("Reach a porter")
    tab.click("Remove choice 1")
    tab.press_in(css("li:nth-child(3) .sortable-handle"), "space")
    for key in ["up", "up", "space"] { tab.press(key) }
    tab.click("Save")
    expect tab.texts(css("h3"))
      == ["Send a runner to the lodge", "Page the head porter", "Radio the porters' lodge"]
    expect tab.texts(css(".needs")) == ["Needs no system", "Needs Pagers", "Needs Two-way radios"]
  })
}

test "a mistake is explained, and what was typed stays" {
  play(() => {
    tab = open_editor("Reach a porter")
    tab.type("Steps for choice 2", "For example, J Smith, MRN {each("4410298", "AB123456")}")
    tab.click("Save")
    expect tab.has_text(css("form"), "mustn't hold patient information")
    tab.type("Steps for choice 2", "Dial 88.")
    tab.type("Task", "Move a bed between floors")
    tab.click("Save")
    expect tab.has_text(css("form"), "already has a task with that name")
    expect tab.value("Steps for choice 2") == "Dial 88."
  })
}

test "Cancel discards a change, but a reload doesn't" {
  play(() => {
    tab = open_editor("View a scan")
    tab.type("Task", "View an image")
    wait(2s)
    tab.reload()
    expect tab.value("Task") == "View an image"
    tab.click("Cancel")
    tab.click("Edit")
    expect tab.value("Task") == "View a scan"
  })
}

test "an unsaved task waits for its editor, and the next editor at that computer isn't shown it" {
  set_time_limit(2m)
  (signs_out, is_new) = (each(true, false), each(true, false))
  play(() => {
    ((eve, wards), (_, fay_id)) = (editor_of("Wards", "eve"), invited("fay"))
    add_editor("Wards", fay_id)
    id = eve.send(Server.routine_tasks.add(wards, as_written("Order tea")))
    address: Text = if is_new { "/tasks/new" } else { "/tasks/{id}/edit" }
    tab = open_tab(address)
    sign_in_by_form(tab, "eve", "a-password")
    begin_task(tab)
    wait(2s)
    if signs_out {
      sign_out(tab)
    } else {
      sign_in_on_20_browsers("eve")
      tab.reload()
    }

    expect not tab.screen().contains("linen")
    sign_in_by_form(tab, "fay", "a-password")
    tab.visit(address)
    wait(2s)
    expect tab.value("Task") == (if is_new { "" } else { "Order tea" })
    expect not tab.screen().contains("linen") and not tab.screen().contains("laundry")

    sign_out(tab)
    sign_in_by_form(tab, "eve", "a-password")
    tab.visit(address)
    expect tab.value("Task") == "Order linen"
  })
}

test "a task is added once, whatever the network does" {
  play(() => {
    (eve, _) = editor_of("Wards", "eve")
    tab = eve.open_tab("/tasks/new")
    begin_task(tab)
    tab.click("Needs no system for choice 1")
    tab.set_network(each(:lost_request(1), :lost_reply(1), :repeat(5s)))
    tab.click("Add task")
    wait(45s)
    expect all_tasks(eve).size == 1 and tab.texts(css("h1")) == ["Order linen"]
  })
}

test "two people's changes to one task are both kept" {
  play(() => {
    (eve, wards) = editor_of("Wards", "eve")
    id = eve.send(Server.routine_tasks.add(wards, as_written("Order")))
    tab = eve.open_tab("/tasks/{id}/edit")
    tab.type("Steps for choice 1", "Take the stairs.")
    _ = eve.send(
      Server.routine_tasks.update(id, Edit.of(as_written("Order"), as_written("Order tea")))
    )
    wait(2s)
    tab.click("Save")  // This press is stopped, to point out the other change.
    wait(2s)
    tab.click("Save")
    expect task_named(eve, "Order tea").details.workarounds[0].steps == "Take the stairs."
  })
}

test "a system that's removed while it's chosen has to be taken off" {
  play(() => {
    ((eve, _), (tom, _)) = (editor_of("Wards", "eve"), invited("tom", :technician))
    _ = add_system(tom, "Fax")
    tab = eve.open_tab("/tasks/new")
    begin_task(tab)
    pick(tab, "Systems it needs for choice 1", "Fax")
    tom.send(Server.systems.remove(Seen.of(system_named(tom, "Fax"))))
    wait(2s)
    tab.click("Add task")
    expect tab.has_text(css("form"), "has just been removed")
    tab.click("Remove: A removed system")
    tab.click("Needs no system for choice 1")
    wait(1s)
    tab.click("Add task")
    expect all_tasks(eve).size == 1
  })
}

test "someone who isn't an editor gets no form, even by its address" {
  play(() => {
    (admin, (eve, _)) = (with_example(), editor_of("Wards", "eve"))
    tab = eve.open_tab("/tasks/{task_named(admin, "View a scan").id}/edit")
    expect tab.is_visible("Only this department's editors can change its tasks.")
    set_editors("Wards", [])
    tab.visit("/tasks")
    expect not tab.is_visible("New task")
    tab.visit("/tasks/new")
    expect tab.is_visible("Only a department's editors can add tasks.")
  })
}
