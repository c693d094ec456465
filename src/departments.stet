// What admins do: list the departments, and choose who edits each one's tasks.
import calls { Edit, Seen }
import server/backend { Staff, Tx }
import ../share/patient_details { is_fit_to_save }
import ../share/wording { patient_warning }
import ./access
import ./names { is_new_twin, key_of }
import ./state { SavedDepartment, State }

pub type DepartmentDetails = state.DepartmentDetails

// A department as an admin manages it, with its editors' ids.
pub data ManagedDepartment { key id: Text, details: DepartmentDetails }

export query list(_admin: Staff, db: State) -> List<ManagedDepartment> {
  db.departments.all_by(it => it.name).map(row => {
    ManagedDepartment { id: row.key(), details: row.value().details }
  })
}

export mutation add(
  _admin: Staff,
  edit db: State,
  edit tx: Tx,
  details: DepartmentDetails,
) -> Text {
  run in background

  claim if succeeds {
    db.departments.row(result)?.details == details
      and db.departments.differs_only_at(old db.departments, result)
  }

  id = tx.new_id()
  check_details(db, tx, id, details)
  db.departments.insert(id, SavedDepartment { details })
  id
}

export mutation update(
  _admin: Staff,
  edit db: State,
  edit tx: Tx,
  id: Text,
  change: Edit<DepartmentDetails>,
) -> DepartmentDetails {
  run in background

  // `over` gives what was typed, and fails unless it's handed the version that the caller saw.
  claim if succeeds {
    (old db.departments).row(id) is some(was)
      and db.departments.row(id)?.details == change.over(was.details)
  }

  claim db.departments.differs_only_at(old db.departments, id)

  details = change.over(access.department(db, id).details)
  check_details(db, tx, id, details)
  db.departments.put(id, SavedDepartment { details })
  details
}

export mutation remove(_admin: Staff, edit db: State, seen: Seen<ManagedDepartment>) {
  run in background

  claim if succeeds {
    (old db.departments).row(seen.value.id)?.details == seen.value.details
      and db.departments.row(seen.value.id) is none
  }

  claim db.departments.differs_only_at(old db.departments, seen.value.id)

  id = seen.value.id
  seen.check_unchanged(ManagedDepartment { id, details: access.department(db, id).details })
  if db.has_tasks_in(id) {
    fail calls.invalid("That department still has tasks. Its editors have to remove them first.")
  }

  db.departments.remove(id)
}

fn check_details(db: State, tx: Tx, id: Str, details: DepartmentDetails) {
  if not is_fit_to_save(details.name) { fail calls.invalid(patient_warning, field: "name") }
  namesakes = db.departments.all_with_key(it => it.name, key_of(details.name)).keys()
  if is_new_twin(id, db.departments.get(id)?.details.name, details.name, namesakes) {
    fail calls.invalid("There's already a department with that name.", field: "name")
  }

  if not details.editors.all(editor => tx.members.get(editor)?.disabled == false) {
    fail calls.invalid(
      "One of those editors is disabled, or no longer has an account. Take them off, and save again."
    )
  }
}

// For someone whose account is being disabled or removed.
pub fn remove_editor(edit db: State, user_id: Str) {
  for id in db.departments.all().keys() {
    _ = db.departments.update(id, department => {
      department.details.editors.retain(editor => editor != user_id)
    })
  }
}
