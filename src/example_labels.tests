// The example's systems are labeled until technical staff or an admin save them.
import calls { Edit, Seen }
import random
import test_tabs { css }
import server/scenarios { TestClient, kill, start }
import ../share/wording { Name }
import ./main { play }
import ./routine_tasks
import ./systems
import ./helpers/accounts { invited }
import ./helpers/contents {
  add_system, as_seen, as_written, editor_of, save_system, still_correct, system_named, task_named,
  with_example,
}
import ./helpers/tabs { open_task, pick, press, reader_tab }

with scenarios, test_tabs

// The names of the systems that the list labels, and then those of the rest.
fn split_by_label(someone: TestClient) -> (List<Text>, List<Text>) {
  tab = someone.open_tab("/systems?show=list")
  names =
    (tab.texts(css("tbody tr:has(.example) a")), tab.texts(css("tbody tr:not(:has(.example)) a")))
  expect tab.count(css("tbody .example", text: "Example")) == names.0.size
  tab.close()
  names
}

test "a system is labeled Example until a technician saves it, even unchanged" {
  set_time_limit(2m)
  play(() => {
    (admin, (eve, _), (tom, _)) =
      (with_example(), editor_of("Wards", "eve"), invited("tom", :technician))
    expect split_by_label(admin).0.size == 20

    editor = eve.open_tab("/tasks/new")
    editor.type("Task", "Request an urgent X-ray")
    editor.type("What to do for choice 1", "Page the radiographer")
    pick(editor, "Systems it needs for choice 1", "Pagers")
    editor.click("Add task")
    expect editor.is_visible("Needs Pagers") and split_by_label(eve).0.size == 20

    technician = tom.open_tab("/systems/pagers")
    expect technician.texts(css("hgroup .example")) == ["Example"]
    technician.click("Edit")
    technician.click("Save")
    expect technician.count(css("hgroup .example")) == 0
    _ = add_system(tom, "Nurse call")
    if each(false, true) {
      kill()
      start([])
    }

    (labeled, real) = split_by_label(eve)
    expect real == ["Nurse call", "Pagers"] and labeled.size == 19 and labeled.has("Desk phones")
  })
}

test "an example system can be removed, unless someone has saved it as real since it was seen" {
  play(() => {
    admin = with_example()
    admin.send(Server.routine_tasks.remove(as_seen(task_named(admin, "Move a bed between floors"))))
    (seen, is_saved) = (system_named(admin, "Elevators"), each(false, true))
    if is_saved {
      save_system(admin, "Elevators", _ => {})
    }

    reply = admin.post_call(Server.systems.remove(Seen.of(seen)))
    expect if is_saved { reply.contains("changed_elsewhere") } else { reply.status() == 200 }
  })
}

test "Still correct takes the label off its task alone, which then keeps its systems" {
  play(() => {
    admin = with_example()
    press(open_task(admin, "Reach a porter"), "Still correct")
    tab = reader_tab("rae")
    expect tab.count(css(".tick .example", text: "Example")) == 20
    for screen in ["Binder", "Paper copy"] {
      press(tab, screen)
      expect tab.count(css("article .badge", text: "Example")) == 9
      expect tab.texts(css("article:not(:has(.badge)) h3")) == ["Reach a porter"]
    }

    office = admin.open_tab("/departments")
    office.click("Remove the example")
    expect office.has_text(css("dialog"), "9 tasks and 11 systems will go.")
  })
}

// Checks each place that lists, shows or offers these systems.
fn check_labels(admin: TestClient, is_example: Map<Text, Bool>) {
  labeled = split_by_label(admin).0
  (binder, map, form) =
    (admin.open_tab("/"), admin.open_tab("/systems"), admin.open_tab("/tasks/new"))
  dialog = admin.open_tab("/systems")
  dialog.click("New system")
  for name, expected in is_example {
    expect labeled.has(name) == expected
    labels: List<Text> = if expected { ["Example"] } else { [] }
    expect binder.texts(css(".tick:has([aria-label='{name}']) .example")) == labels
    expect map.texts(css("g:has(> a[aria-label='{name}']) .example")) == labels
    own = admin.open_tab("/systems/{system_named(admin, name).id}")
    expect own.texts(css("hgroup .example")) == labels
    own.close()

    for (tab, field) in [(form, "Systems it needs for choice 1"), (dialog, "Relies on")] {
      tab.type(field, name)
      expect tab.texts(css("[role=option] .example")) == labels
      pick(tab, field, name)
      expect tab.texts(css(".picker :has(> [aria-label='Remove: {name}']) .example")) == labels
    }
  }
}

// Whatever can be done that has to do with a system.
type Step = save_unchanged | save_a_note | fail_to_save | rely_on_it | need_it | confirm_task

test "wherever a system is shown, it's labeled exactly if the example loaded it and nobody saved it" {
  set_time_limit(3m)
  names: List<Name> = ["Pagers", "Email", "Elevators", "Pneumatic tubes", "Printers"]
  var rng = random.new(u32(each(0..4)))
  play(() => {
    (admin, (tom, _), (eve, wards)) =
      (with_example(), invited("tom", :technician), editor_of("Wards", "eve"))
    var is_example = Map.of(names, name => (Text(name), true))
    for step in Step.all {
      name = names[rng.below(names.size)]
      (id, saver) = (system_named(eve, name).id, if rng.below(2) == 0 { tom } else { admin })
      match step {
        :save_unchanged | :save_a_note => {
          save_system(saver, name, it => if step is :save_a_note { it.note = "Ours" })
          is_example[name] = false
        }
        :fail_to_save => {
          expect save_system(saver, name, it => it.name = "Wi-Fi") fails _
          expect save_system(eve, name, _ => {}) fails _
        }
        :rely_on_it => {
          _ = add_system(saver, "Nurse call", [id])
          is_example["Nurse call"] = false
        }
        :need_it => _ = eve.send(Server.routine_tasks.add(wards, as_written("Order tea", [id])))
        :confirm_task => still_correct(admin, "Reach a porter")
      }
    }

    check_labels(admin, is_example)
  })
}

test "in the tick list, Example stands apart from Also down, and a tick moves no row" {
  play(() => {
    tab = with_example().open_tab("/")
    heights = tab.bounding_boxes(css(".tick")).map(it => it.height)
    tab.click("Hospital network")
    expect tab.bounding_boxes(css(".tick")).map(it => it.height) == heights
    labels = tab.bounding_boxes(css(".knocked-out .example"))
    states = tab.bounding_boxes(css(".knocked-out small", text: "Also down"))
    expect labels.size == 13 and states.size == 13
    for at, label in labels { expect states[at].x - (label.x + label.width) > 50.0 }
  })
}
