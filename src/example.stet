// Fills an empty binder with the made-up hospital, and takes it out again.
import calls
import server/backend { Staff, Tx }
import ../share/example_removal { Removal, has_example }
import ../share/patient_details { is_fit_to_save }
import ./access
import ./binder
import ./example_hospital
import ./state { DepartmentDetails, SavedDepartment, SavedSystem, SavedTask, State }
import ./systems

// Only a department's editors may add its tasks, so the admin becomes an editor of each. The tasks
// are left unchecked, which is what `is_example` goes by.
export mutation load(_admin: Staff, edit db: State, edit tx: Tx) {
  run in background

  if db.systems.size() > 0 or db.departments.size() > 0 or db.tasks.size() > 0 {
    fail calls.invalid("The example can only be loaded into an empty binder.")
  }

  for system in example_hospital.systems() {
    check_wording(system.details.is_fit_to_save())
    systems.check_all_exist(db, system.details.relies_on)
    db.systems.insert(system.id, SavedSystem { details: system.details, is_example: true })
  }

  for (name, tasks) in example_hospital.departments() {
    check_wording(is_fit_to_save(name))
    department_id = tx.new_id()
    department = SavedDepartment { details: DepartmentDetails { name, editors: [tx.user_id] } }
    db.departments.insert(department_id, department)
    for details in tasks {
      check_wording(details.is_fit_to_save())
      systems.check_all_exist(db, details.systems_needed())
      db.tasks.insert(tx.new_id(), SavedTask { department_id, details, checked: none })
    }
  }
}

fn check_wording(is_fit: Bool) {
  if not is_fit { panic("the example looks as if it names a patient") }
}

// `asked` is what the admin's question counted. Less may go, if some of it has become ours or is
// needed since, but never more. This returns what went.
export mutation remove(_admin: Staff, edit db: State, edit tx: Tx, asked: Removal) -> Removal {
  run in background

  // Nothing of ours is removed or altered, whatever the caller names.
  claim identical(db.departments, old db.departments)
  claim every id: Text {
    (old db.tasks).row(id) is not some(was) or was.is_example() or db.tasks.row(id) == was
  }

  claim every id: Text {
    (old db.systems).row(id) is not some(was) or was.is_example or db.systems.row(id) == was
  }

  // The answer lists just what went, which was all in the question. The rest is as it was.
  claim if succeeds {
    every id: Text {
      if result.task_ids.has(id) {
        asked.task_ids.has(id) and (old db.tasks).row(id) is not none and db.tasks.row(id) is none
      } else {
        db.tasks.row(id) == (old db.tasks).row(id)
      }
    }
  }

  claim if succeeds {
    every id: Text {
      if result.system_ids.has(id) {
        asked.system_ids.has(id)
          and (old db.systems).row(id) is not none
          and db.systems.row(id) is none
      } else {
        db.systems.row(id) == (old db.systems).row(id)
      }
    }
  }

  // Whatever is still labeled afterwards is kept by one of the rules in state.stet.
  claim if succeeds {
    every id: Text {
      if db.tasks.row(id) is some(task) and task.is_example() {
        not db.is_editor(tx.user_id, task.department_id)
      }
    }
  }

  claim if succeeds {
    every id: Text {
      if db.systems.row(id)?.is_example == true {
        db.task_needing(id) is not none or db.system_relying_on(id) is not none
      }
    }
  }

  if not has_example(binder.saved_in(db)) {
    fail calls.invalid("Nothing is labeled Example, so nothing was removed.")
  }

  removal = removal_by(db, tx.user_id)
  if not removal.is_within(asked) {
    fail calls.invalid(
      "More would go now than you were asked about, so nothing was removed. Press Remove the example again."
    )
  }

  for id in removal.task_ids { db.tasks.remove(id) }
  for id in removal.system_ids { db.systems.remove(id) }
  removal
}

fn removal_by(db: State, user_id: Str) -> Removal {
  claim every id: Text {
    result.task_ids.has(id)
      == (db.tasks.row(id) is some(task)
        and task.is_example()
        and db.is_editor(user_id, task.department_id))
  }

  claim every id: Text {
    result.system_ids.has(id)
      == (db.systems.row(id)?.is_example == true and not is_needed_after(db, result, id))
  }

  Removal(binder.saved_in(db), access.edited_by(db, user_id))
}

spec fn is_needed_after(db: State, removal: Removal, system_id: Text) -> Bool {
  (any id: Text {
    not removal.task_ids.has(id)
      and db.tasks.row(id) is some(task)
      and any it in task.details.workarounds { it.needs.has(system_id) }
  })
    or any id: Text {
      not removal.system_ids.has(id)
        and db.systems.row(id) is some(system)
        and system.details.relies_on.has(system_id)
    }
}
