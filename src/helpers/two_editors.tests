// Two people who change the example's task "Reach a porter", Ada in its form and Bo by calls.
import calls { Edit }
import test_tabs { BrowserTab, css }
import server/scenarios { TestClient, wait }
import ../../share/model { Task }
import ../../share/wording { Steps, Title }
import ../../share/written_task { WrittenTask, WrittenWorkaround }
import ../routine_tasks
import ./accounts { invited }
import ./contents { all_tasks, set_editors, with_example }
import ./tabs { pick_for, press }

// Returns Ada and Bo, who edit the example's Portering.
pub fn two_editors() -> (TestClient, TestClient) {
  _ = with_example()
  ((ada, ada_id), (bo, bo_id)) = (invited("ada"), invited("bo"))
  set_editors("Portering", [ada_id, bo_id])
  (ada, bo)
}

// This finds "Reach a porter" even if it has been renamed.
fn saved_porter_task(someone: TestClient) -> Task {
  all_tasks(someone).first_where(it => it.details.workarounds.any(way => way.id.contains("lodge")))
    else panic("no such task")
}

pub fn porter_task(someone: TestClient) -> WrittenTask {
  WrittenTask(saved_porter_task(someone).details)
}

pub fn edit_porter_task(editor: TestClient) -> BrowserTab {
  editor.open_tab("/tasks/{saved_porter_task(editor).id}/edit")
}

pub fn save_porter_task(editor: TestClient, change: fn(edit WrittenTask)) {
  var now = porter_task(editor)
  change(edit now)
  id = saved_porter_task(editor).id
  _ = editor.send(Server.routine_tasks.update(id, Edit.of(porter_task(editor), now)))
  wait(2s)
}

// All that the form says about a save that it has stopped.
pub fn questions(tab: BrowserTab) -> Text { tab.texts(css(".field-error, .form-error")).join(" ") }

// Each kind of change that can be made to a task. Those to a choice are made to the first.
pub type Change =
  | rename
  | retitle
  | reword
  | clear_steps
  | pick
  | take_off
  | need_nothing
  | remove
  | move_down
  | add

pub fn make(tab: BrowserTab, change: Change) {
  match change {
    :rename => tab.type("Task", "Find a porter")
    :retitle => tab.type("What to do for choice 1", "Book at once")
    :reword => tab.type("Steps for choice 1", "Ask Ada.")
    :clear_steps => tab.type("Steps for choice 1", "")
    :pick => pick_for(tab, 1, "Elevators")
    :take_off => tab.click("Remove: Porter dispatch")
    :need_nothing => for button in [
      "Remove: Porter dispatch",
      "Remove: Ward smartphones",
      "Needs no system for choice 1",
    ] {
      press(tab, button)
    }
    :remove => tab.click("Remove choice 1")
    :move_down => {
      tab.press_in(css("li:nth-child(1) .sortable-handle"), "space")
      for key in ["down", "space"] { tab.press(key) }
    }
    :add => {
      tab.click("Add a workaround")
      tab.type("What to do for choice 5", "Wave from the door")
      pick_for(tab, 5, "Printers")
    }
  }

  wait(1s)
}

// These are as long as their fields allow, in case only their beginnings are quoted.
pub fn padded(size: Size) -> Text { "{"é".repeat(size - 4)} end" }

// Bo's changes are of the same kinds as Ada's, but not the same.
pub fn make_as_bo(edit task: WrittenTask, change: Change) {
  first = copy task.workarounds[0]
  match change {
    :rename => task.title = Title(padded(120))
    :retitle => task.workarounds[0].title = Title(padded(120))
    :reword => task.workarounds[0].steps = Steps(padded(2_000))
    :clear_steps => task.workarounds[0].steps = ""
    :pick => task.workarounds[0].needs = first.needs + ["wifi"]
    :take_off => task.workarounds[0].needs = ["dispatch"]
    :need_nothing => task.workarounds[0] = WrittenWorkaround {
      ..first,
      needs: [],
      needs_no_system: true,
    }
    :remove => _ = task.workarounds.remove(0)
    :move_down => task.workarounds = task.workarounds[1..] + [first]
    :add => task.workarounds.push(WrittenWorkaround { id: "bo", title: "Fax", needs: ["email"] })
  }
}

// Returns all that was asked on the way.
pub fn save_keeping_mine(tab: BrowserTab) -> Text {
  press(tab, "Save")

  // His tick comes in beside her systems, and she has to take one of them away first.
  if questions(tab).contains("untick") {
    for button in ["Needs no system for choice 1", "Save"] { press(tab, button) }
  }

  asked = questions(tab)
  if tab.count("Keep mine") == 2 {
    expect asked.contains("Their version has Needs no system ticked.")
    press(tab, css(".workaround-fields > :last-child button", text: "Keep mine"))
  }

  if tab.is_visible("Keep mine") { press(tab, "Keep mine") }
  if tab.is_visible("Save") { press(tab, "Save") }
  asked
}
