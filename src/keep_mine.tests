// Nobody is offered Keep mine without being shown what it would overwrite.
import calls { Edit }
import test_tabs { BrowserTab, css }
import server/scenarios { TestClient, wait }
import ../share/model { SystemDetails }
import ../share/written_task { WrittenTask }
import ./binder_screen { offered }
import ./departments { department_named, set_editors }
import ./example { with_example }
import ./main { play }
import ./people { invited }
import ./routine_tasks { task_named }
import ./systems { system_named }
import ./task_forms { pick }

with scenarios, test_tabs

// Returns Ada and Bo, who edit the example's Portering.
pub fn two_editors() -> (TestClient, TestClient) {
  _ = with_example()
  ((ada, ada_id), (bo, bo_id)) = (invited("ada"), invited("bo"))
  set_editors("Portering", [ada_id, bo_id])
  (ada, bo)
}

pub fn porter_task(someone: TestClient) -> WrittenTask {
  WrittenTask(task_named(someone, "Reach a porter").details)
}

pub fn edit_porter_task(editor: TestClient) -> BrowserTab {
  editor.open_tab("/tasks/{task_named(editor, "Reach a porter").id}/edit")
}

pub fn save_porter_task(editor: TestClient, change: fn(edit WrittenTask)) {
  var now = porter_task(editor)
  change(edit now)
  id = task_named(editor, "Reach a porter").id
  _ = editor.send(Server.routine_tasks.update(id, Edit.of(porter_task(editor), now)))
  wait(2s)
}

pub fn pick_for(tab: BrowserTab, choice: Int, system: Str) {
  pick(tab, "Systems it needs for choice {choice}", system)
}

pub fn press(tab: BrowserTab, button: Str) {
  tab.click(button)
  wait(2s)
}

// All that the form says about a save that it has stopped.
fn questions(tab: BrowserTab) -> Text { tab.texts(css(".field-error, .form-error")).join(" ") }

test "before Keep mine, an editor is shown the system that someone else added" {
  play(() => {
    (ada, bo) = two_editors()
    tab = edit_porter_task(ada)
    pick_for(tab, 3, "Elevators")
    save_porter_task(bo, (edit task) => task.workarounds[2].needs.push("wifi"))
    press(tab, "Save")
    expect porter_task(bo).workarounds[2].needs == ["radios", "wifi"]
    expect questions(tab).contains("Their version needs Two-way radios and Wi-Fi.")
    expect questions(tab).contains("Keep mine would take off Wi-Fi, and add Elevators.")

    press(tab, "Keep mine")
    pick_for(tab, 3, "Wi-Fi")
    press(tab, "Save")
    expect porter_task(bo).workarounds[2].needs == ["radios", "elevators", "wifi"]
    reader = invited("rae").0.open_tab("/")
    reader.click("Hospital network")
    expect offered(reader, "Reach a porter") == "Send a runner to the lodge"
  })
}

test "before keeping her removal of a choice, an editor is shown what someone else made of it" {
  keeps_hers = each(true, false)
  play(() => {
    (ada, bo) = two_editors()
    tab = edit_porter_task(ada)
    tab.click("Remove choice 2")
    save_porter_task(bo, (edit task) => task.workarounds[1].steps = "Page 9999.")
    press(tab, "Save")
    expect questions(tab).contains("Page the head porter Page 9999. Needs Pagers")
    press(tab, if keeps_hers { "Keep mine" } else { "Use theirs" })
    press(tab, "Save")
    expect porter_task(bo).workarounds.any(it => it.steps == "Page 9999.") == not keeps_hers
  })
}

fn save_system(technician: TestClient, name: Str, change: fn(edit SystemDetails)) {
  seen = system_named(technician, name)
  var now = copy seen.details
  change(edit now)
  _ = technician.send(Server.systems.update(seen.id, Edit.of(seen.details, now)))
  wait(2s)
}

test "Edit a system names what someone else made it rely on, or took off" {
  play(() => {
    admin = with_example()
    tab = invited("tom", :technician).0.open_tab("/systems/radios")
    tab.click("Edit")
    pick(tab, "Relies on", "Essential power")
    save_system(admin, "Two-way radios", (edit system) => system.relies_on = ["wifi"])
    press(tab, "Save")
    expect questions(tab).contains("Their version relies on Wi-Fi.")
    for button in ["Use theirs", "Save", "Edit"] { press(tab, button) }
    expect system_named(admin, "Two-way radios").details.relies_on == ["wifi"]

    pick(tab, "Relies on", "Essential power")
    save_system(admin, "Two-way radios", (edit system) => system.relies_on = [])
    press(tab, "Save")
    expect questions(tab).contains("Their version relies on no system.")
    expect questions(tab).contains("Keep mine would add Wi-Fi and Essential power.")
  })
}

test "Edit a department names the editor whom someone else added, or took off" {
  play(() => {
    (admin, (_, ada_id), (_, bo_id)) = (with_example(), invited("ada"), invited("bo"))
    admin_id = department_named("Imaging").details.editors[0]
    tab = admin.open_tab("/departments")
    tab.click("Edit Imaging")
    pick(tab, "Editors", "ada")
    set_editors("Imaging", [admin_id, bo_id])
    wait(2s)
    press(tab, "Save")
    expect questions(tab)
      .contains("is edited by Admin (admin@example.com) and bo (bo@example.com).")

    // The question follows a second change, and Save goes on waiting for its answer.
    set_editors("Imaging", [])
    wait(2s)
    for _ in 0..2 { press(tab, "Save") }
    expect questions(tab).contains("Their version is edited by nobody.")
    expect questions(tab).contains("would add Admin (admin@example.com) and ada (ada@example.com).")
    for button in ["Keep mine", "Save"] { press(tab, button) }
    expect department_named("Imaging").details.editors == [admin_id, ada_id]
  })
}
