// What editors do: list their department's routine tasks, and the workarounds for each.
import calls { Edit, Seen }
import server/backend { Tx }
import ../share/model { TaskDetails }
import ../share/wording { patient_warning }
import ../share/written_task { WrittenTask, says_the_same }
import ./access
import ./names { is_new_twin }
import ./state { Checked, SavedTask, State }
import ./systems

// A task as its editor saw it, when they chose to confirm or remove it.
pub data SeenTask { key id: Text, details: TaskDetails }

export mutation add(
  edit db: State,
  edit tx: Tx,
  department_id: Text,
  written: WrittenTask,
) -> Text {
  run in background

  claim if succeeds {
    db.tasks.row(result) is some(task)
      and task.department_id == department_id
      and says_the_same(written, task.details)
      and db.tasks.differs_only_at(old db.tasks, result)
  }

  access.check_edits(db, tx, department_id)
  id = tx.new_id()
  task = row_to_save(db, tx, id, department_id, written)
  db.tasks.insert(id, task)
  id
}

export mutation update(
  edit db: State,
  edit tx: Tx,
  id: Text,
  change: Edit<WrittenTask>,
) -> WrittenTask {
  run in background

  // `over` gives what was typed, and fails unless it's handed the version that the editor saw.
  claim if succeeds {
    (old db.tasks).row(id) is some(was)
      and db.tasks.row(id) is some(task)
      and says_the_same(change.over(WrittenTask(was.details)), task.details)
  }

  claim db.tasks.differs_only_at(old db.tasks, id)

  saved = access.task_to_change(db, tx, id)
  written = change.over(WrittenTask(saved.details))
  task = row_to_save(db, tx, id, saved.department_id, written)
  db.tasks.put(id, task)
  written
}

// Records that the task is still right as it stands.
export mutation confirm(edit db: State, edit tx: Tx, seen: Seen<SeenTask>) {
  run in background

  claim if succeeds {
    is_as_seen(old db, seen.value) and is_as_seen(db, seen.value)
  }

  claim db.tasks.differs_only_at(old db.tasks, seen.value.id)

  saved = unchanged_task(db, tx, seen)
  db.tasks.put(seen.value.id, SavedTask { ..saved, checked: checked_now(tx) })
}

export mutation remove(edit db: State, edit tx: Tx, seen: Seen<SeenTask>) {
  run in background

  claim if succeeds {
    is_as_seen(old db, seen.value) and db.tasks.row(seen.value.id) is none
  }

  claim db.tasks.differs_only_at(old db.tasks, seen.value.id)

  _ = unchanged_task(db, tx, seen)
  db.tasks.remove(seen.value.id)
}

spec fn is_as_seen(db: State, seen: SeenTask) -> Bool {
  db.tasks.row(seen.id)?.details == seen.details
}

fn unchanged_task(db: State, tx: Tx, seen: Seen<SeenTask>) -> SavedTask {
  id = seen.value.id
  saved = access.task_to_change(db, tx, id)
  seen.check_unchanged(SeenTask { id, details: saved.details })
  saved
}

// Returns the row to save, or fails with what's wrong. Saving a task counts as checking it.
fn row_to_save(db: State, tx: Tx, id: Str, department_id: Text, written: WrittenTask) -> SavedTask {
  details = written.details() else fail calls.invalid("List from 1 to 20 workarounds.")
  if not details.is_fit_to_save() { fail calls.invalid(patient_warning) }
  task = SavedTask { department_id, details, checked: checked_now(tx) }
  namesakes = db.tasks.all_with_key(it => it.title, task.title_key()).keys()
  if is_new_twin(id, db.tasks.get(id)?.details.title, details.title, namesakes) {
    fail calls.invalid("This department already has a task with that name.", field: "title")
  }

  systems.check_all_exist(db, details.systems_needed())
  task
}

fn checked_now(tx: Tx) -> Checked { Checked { user_id: tx.user_id, at: tx.now } }
