// Fills an empty binder with the made-up hospital, and takes it out again.
import calls
import server/backend { Staff, Tx }
import ../share/example_removal { Removal, has_example }
import ../share/patient_details { is_fit_to_save }
import ./access
import ./binder
import ./example_hospital
import ./state { DepartmentDetails, SavedDepartment, SavedSystem, SavedTask, State }
import ./systems

// Only a department's editors may add its tasks, so the admin becomes an editor of each. The tasks
// are left unchecked, by which the page labels them as examples.
export mutation load(_admin: Staff, edit db: State, edit tx: Tx) {
  run in background

  if db.systems.size() > 0 or db.departments.size() > 0 or db.tasks.size() > 0 {
    fail calls.invalid("The example can only be loaded into an empty binder.")
  }

  for system in example_hospital.systems() {
    check_wording(system.details.is_fit_to_save())
    systems.check_all_exist(db, system.details.relies_on)
    db.systems.insert(system.id, SavedSystem { details: system.details, is_example: true })
  }

  for (name, tasks) in example_hospital.departments() {
    check_wording(is_fit_to_save(name))
    department_id = tx.new_id()
    department = SavedDepartment { details: DepartmentDetails { name, editors: [tx.user_id] } }
    db.departments.insert(department_id, department)
    for details in tasks {
      check_wording(details.is_fit_to_save())
      systems.check_all_exist(db, details.systems_needed())
      db.tasks.insert(tx.new_id(), SavedTask { department_id, details, checked: none })
    }
  }
}

fn check_wording(is_fit: Bool) {
  if not is_fit { panic("the example looks as if it names a patient") }
}

// `asked` is what the admin's question counted. Less may go, if some of it has become ours or is
// needed since, but never more. This returns what went.
export mutation remove(_admin: Staff, edit db: State, edit tx: Tx, asked: Removal) -> Removal {
  run in background

  contents = binder.saved_in(db)
  if not has_example(contents) {
    fail calls.invalid("Nothing is labeled Example, so nothing was removed.")
  }

  removal = Removal(contents, access.edited_by(db, tx.user_id))
  if not removal.is_within(asked) {
    fail calls.invalid(
      "More would go now than you were asked about, so nothing was removed. Press Remove the example again."
    )
  }

  for id in removal.task_ids { db.tasks.remove(id) }
  for id in removal.system_ids { db.systems.remove(id) }
  removal
}
