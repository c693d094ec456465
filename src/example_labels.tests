// The example's systems are labeled until technical staff or an admin save them.
import test_tabs { BrowserTab, css }
import server/scenarios { TestClient, kill, start, wait }
import ./departments { editor_of }
import ./example { with_example }
import ./main { play }
import ./people { invited }
import ./systems { add_system }
import ./task_forms { pick }

with scenarios, test_tabs

// The names of the systems that the list labels, and then those of the rest.
fn split_by_label(someone: TestClient) -> (List<Text>, List<Text>) {
  tab = someone.open_tab("/systems?show=list")
  names =
    (tab.texts(css("tbody tr:has(.example) a")), tab.texts(css("tbody tr:not(:has(.example)) a")))
  expect tab.count(css("tbody .example", text: "Example")) == names.0.size
  tab.close()
  names
}

test "a system is labeled Example until a technician saves it, even unchanged" {
  set_time_limit(2m)
  play(() => {
    (admin, (eve, _), (tom, _)) =
      (with_example(), editor_of("Wards", "eve"), invited("tom", :technician))
    expect split_by_label(admin).0.size == 20

    editor = eve.open_tab("/tasks/new")
    editor.type("Task", "Request an urgent X-ray")
    editor.type("What to do for choice 1", "Page the radiographer")
    pick(editor, "Systems it needs for choice 1", "Pagers")
    editor.click("Add task")
    expect editor.is_visible("Needs Pagers") and split_by_label(eve).0.size == 20

    technician = tom.open_tab("/systems/pagers")
    expect technician.texts(css("hgroup .example")) == ["Example"]
    technician.click("Edit")
    technician.click("Save")
    expect technician.count(css("hgroup .example")) == 0
    _ = add_system(tom, "Nurse call")
    if each(false, true) {
      kill()
      start([])
    }

    (labeled, real) = split_by_label(eve)
    expect real == ["Nurse call", "Pagers"] and labeled.size == 19 and labeled.has("Desk phones")
  })
}
