// Removing the example from the Departments screen.
import calls { Edit }
import test_tabs { BrowserTab, css, open_tab }
import server/scenarios { TestClient, becomes_true, kill, start, wait }
import ../share/model { TaskDetails, Workaround }
import ../share/written_task { WrittenTask }
import ./main { play }
import ./routine_tasks
import ./helpers/accounts { invited }
import ./helpers/contents {
  add_editor, add_system, all_tasks, as_seen, contents_for, department_named, remove_departments,
  save_system, sizes, still_correct, system_named, task_named, with_example,
}
import ./helpers/tabs {
  counts, notice, offered, reader_tab, reload_offline, sign_in_by_form, signed_in_tab,
}

with scenarios, test_tabs

fn ask(tab: BrowserTab, counted: Str) {
  tab.click("Remove the example")
  expect tab.has_text(css("dialog"), "{counted} will go.")
}

fn confirm(tab: BrowserTab, counted: Str) {
  tab.click("Remove it")
  expect tab.is_visible("Removed {counted}")
}

// Checks that the question and the answer both give these numbers.
fn remove_by_button(admin: TestClient, counted: Str) -> BrowserTab {
  tab = admin.open_tab("/departments")
  ask(tab, counted)
  confirm(tab, counted)
  tab
}

test "an admin cancels, and then removes all of the example but its departments" {
  play(() => {
    (ada, rae) = (with_example(), reader_tab("rae"))
    tab = ada.open_tab("/departments")
    ask(tab, "10 tasks and 20 systems")
    tab.click("Cancel")
    expect sizes(ada) == (10, 20)

    wait(1s)
    ask(tab, "10 tasks and 20 systems")
    confirm(tab, "10 tasks and 20 systems")
    for is_restarted in [false, true] {
      if is_restarted {
        kill()
        start([])
        tab.reload()
        rae.reload()
      }

      expect sizes(ada) == (0, 0) and not tab.is_visible("Remove the example")
      expect tab.texts(css(".list small")) == List.filled(5, Text("0 tasks · Edited by Admin"))
      expect becomes_true(2s, () => rae.is_visible("The binder has no tasks yet"))
    }

    remove_departments(ada)
    expect sizes(with_example()) == (10, 20)
  })
}

test "a system and a task that have been saved stay as they were" {
  play(() => {
    (ada, (tom, _)) = (with_example(), invited("tom", :technician))
    save_system(tom, "Two-way radios", _ => {})
    was = task_named(ada, "Reach a porter")
    runner = TaskDetails { ..was.details, workarounds: [was.details.workarounds[3]] }
    change = Edit.of(WrittenTask(was.details), WrittenTask(runner))
    _ = ada.send(Server.routine_tasks.update(was.id, change))
    (radios, porter) = (system_named(ada, "Two-way radios"), task_named(ada, "Reach a porter"))
    wait(1h)

    expect not remove_by_button(ada, "9 tasks and 19 systems").is_visible("Remove the example")
    expect contents_for(ada).systems == [radios] and all_tasks(ada) == [porter]
    expect radios.details.note == "Their batteries last 12 hours."
    expect porter.department_id == department_named("Portering").id
    expect porter.checked is some(check) and check.name == "Admin" and Clock.now() - check.at >= 1h
  })
}

test "a reader's open screen, ticks and copy follow" {
  play(() => {
    ada = with_example()
    nurse_call = add_system(invited("tom", :technician).0, "Nurse call")
    bell = Workaround { id: "1", title: "Press the call bell", needs: [nurse_call] }
    workarounds = [bell, Workaround { id: "2", title: "Shout" }]
    written = WrittenTask(TaskDetails { title: "Call for help", workarounds })
    _ = ada.send(Server.routine_tasks.add(department_named("Portering").id, written))
    rae = reader_tab("rae")
    rae.click("Hospital network")
    rae.click("Nurse call")
    expect counts(rae) == ["2", "7", "2"]

    _ = remove_by_button(ada, "10 tasks and 20 systems")
    wait(10s)
    for is_copy in [false, true] {
      if is_copy { reload_offline(rae) }
      expect notice(rae).is_empty() != is_copy
      expect rae.is_visible("Down: Nurse call.") and rae.count(css(".tick")) == 1
      expect counts(rae) == ["0", "1", "0"] and offered(rae, "Call for help") == "Shout"
    }
  })
}

test "the last task and the last system go, and the other systems keep their links" {
  play(() => {
    (ada, (tom, _)) = (with_example(), invited("tom", :technician))
    for it in all_tasks(ada) {
      if it.details.title != "View a scan" { ada.send(Server.routine_tasks.remove(as_seen(it))) }
    }

    others = contents_for(ada).systems.map(it => it.details).filter(it => it.name != "Elevators")
    for it in others {
      save_system(tom, it.name, _ => {})
    }

    _ = remove_by_button(ada, "1 task and 1 system")
    expect contents_for(ada).systems.map(it => it.details) == others and sizes(ada) == (0, 19)
  })
}

test "the button isn't offered to an editor of every department, to technical staff or in a copy" {
  play(() => {
    (ada, (rae, rae_id), (tom, _)) = (with_example(), invited("rae"), invited("tom", :technician))
    for it in contents_for(ada).departments { add_editor(it.name, rae_id) }
    for outsider in [rae, tom] {
      tab = outsider.open_tab("/departments")
      expect tab.is_visible("Go to the binder") and not tab.is_visible("Remove the example")
    }

    own = signed_in_tab("admin", "/departments")
    expect own.is_visible("Remove the example")
    reload_offline(own)
    expect own.is_visible("Departments needs the server")
    expect not own.is_visible("Remove the example")
  })
}

test "a question that's open in a second browser removes nothing more" {
  play(() => {
    ada = with_example()
    (first, second) = (ada.open_tab("/departments"), open_tab("/departments", browser: "laptop"))
    sign_in_by_form(second, "admin", "a-password")
    wait(1s)
    for tab in [first, second] { ask(tab, "10 tasks and 20 systems") }
    has_heard = each(false, true)
    if not has_heard { second.set_network(:offline) }
    confirm(first, "10 tasks and 20 systems")
    _ = add_system(ada, "Nurse call")
    wait(5s)
    if has_heard {
      expect not second.is_visible(css("dialog")) and second.count(css(".card button")) == 0
    } else {
      second.click("Remove it")
      second.set_network(:ok)
      answer = "Nothing is labeled Example, so nothing was removed."
      expect becomes_true(10s, () => second.screen().contains(answer))
    }

    expect sizes(ada) == (0, 1)
  })
}

test "the button is there until the last task and the last system have been saved" {
  play(() => {
    (ada, (tom, _)) = (with_example(), invited("tom", :technician))
    (contents, is_tasks_first) = (contents_for(ada), each(false, true))
    for is_tasks in [is_tasks_first, not is_tasks_first] {
      expect ada.open_tab("/departments").is_visible("Remove the example")
      if is_tasks {
        for it in contents.tasks { still_correct(ada, it.details.title) }
      } else {
        for it in contents.systems {
          save_system(tom, it.details.name, _ => {})
        }
      }
    }

    tab = ada.open_tab("/departments")
    expect tab.is_visible("New department") and not tab.is_visible("Remove the example")
  })
}

test "if some of the example becomes ours during the question, the answer says what did go" {
  play(() => {
    ada = with_example()
    tab = ada.open_tab("/departments")
    ask(tab, "10 tasks and 20 systems")
    still_correct(ada, "Move a bed between floors")
    wait(5s)
    confirm(tab, "9 tasks and 14 systems")
    expect tab.is_visible(
      "An example system stays while a remaining task or system needs it. That keeps Elevators, Essential power, Hospital network, Porter dispatch, Staff sign-in, and Two-way radios."
    )
  })
}

test "if more could go than the question counted, the admin is asked again" {
  play(() => {
    ada = with_example()
    still_correct(ada, "Move a bed between floors")
    tab = ada.open_tab("/departments")
    ask(tab, "9 tasks and 14 systems")
    expect tab.has_text(css("dialog"), "That keeps Elevators, Essential power")
    ada.send(Server.routine_tasks.remove(as_seen(task_named(ada, "Move a bed between floors"))))
    wait(5s)
    tab.click("Remove it")
    expect tab.screen().contains("More would go now") and sizes(ada) == (9, 20)

    wait(1s)
    ask(tab, "9 tasks and 20 systems")
    confirm(tab, "9 tasks and 20 systems")
  })
}

test "an admin is told which departments they'd have to edit for the rest to go" {
  play(() => {
    (_, (bea, bea_id)) = (with_example(), invited("bea", :admin))
    for name in ["Imaging", "Laboratory", "Portering", "Supplies"] { add_editor(name, bea_id) }
    tab = remove_by_button(bea, "9 tasks and 14 systems")
    expect tab.is_visible("1 example task stays, since you aren't an editor of Pharmacy.")

    add_editor("Pharmacy", bea_id)
    wait(5s)
    ask(tab, "1 task and 6 systems")
    confirm(tab, "1 task and 6 systems")
  })
}

test "the admin is told what went, even if the screen hears of it before the reply comes" {
  play(() => {
    tab = with_example().open_tab("/departments")
    ask(tab, "10 tasks and 20 systems")
    tab.set_network(each(:late_reply(3s), :lost_reply(1)), only: "example/remove")
    tab.click("Remove it")
    expect becomes_true(30s, () => tab.is_visible("Removed 10 tasks and 20 systems"))
  })
}
