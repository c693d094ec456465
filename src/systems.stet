// What technical staff do: record the hospital's systems, and what each relies on.
import calls { Edit, Seen }
import server/backend { Tx }
import ../share/model { System, SystemDetails }
import ../share/wording { patient_warning }
import ./access
import ./names { is_new_twin, key_of }
import ./state { SavedSystem, State }

export mutation add(edit db: State, edit tx: Tx, details: SystemDetails) -> Text {
  run in background

  claim if succeeds {
    db.systems.row(result)?.details == details
      and db.systems.differs_only_at(old db.systems, result)
  }

  access.check_records_systems(tx)
  id = tx.new_id()
  check_details(db, id, details)
  db.systems.insert(id, SavedSystem { details, is_example: false })
  id
}

export mutation update(
  edit db: State,
  edit tx: Tx,
  id: Text,
  change: Edit<SystemDetails>,
) -> SystemDetails {
  run in background

  // `over` gives what was typed, and fails unless it's handed the version that the caller saw.
  claim if succeeds {
    (old db.systems).row(id) is some(was)
      and db.systems.row(id)?.details == change.over(was.details)
  }

  // Even a save that changes nothing takes the Example label off.
  claim if succeeds { db.systems.row(id)?.is_example == false }
  claim db.systems.differs_only_at(old db.systems, id)

  details = change.over(access.system_to_change(db, tx, id).details)
  check_details(db, id, details)
  db.systems.put(id, SavedSystem { details, is_example: false })
  details
}

export mutation remove(edit db: State, edit tx: Tx, seen: Seen<System>) {
  run in background

  claim if succeeds {
    (old db.systems).row(seen.value.id)?.details == seen.value.details
      and (old db.systems).row(seen.value.id)?.is_example == seen.value.is_example
      and db.systems.row(seen.value.id) is none
  }

  claim db.systems.differs_only_at(old db.systems, seen.value.id)

  id = seen.value.id
  saved = access.system_to_change(db, tx, id)
  seen.check_unchanged(System { id, details: saved.details, is_example: saved.is_example })
  if db.system_relying_on(id) is some(other) {
    fail calls.invalid(
      "{other.details.name} relies on {saved.details.name}, so it can't be removed."
    )
  }

  if db.task_needing(id) is some(task) {
    fail calls.invalid(
      "A workaround for “{task.details.title}” needs {saved.details.name}, so it can't be removed."
    )
  }

  db.systems.remove(id)
}

fn check_details(db: State, id: Str, details: SystemDetails) {
  if not details.is_fit_to_save() { fail calls.invalid(patient_warning) }
  namesakes = db.systems.all_with_key(it => it.name, key_of(details.name)).keys()
  if is_new_twin(id, db.systems.get(id)?.details.name, details.name, namesakes) {
    fail calls.invalid("There's already a system with that name.", field: "name")
  }

  if details.relies_on.has(id) { fail calls.invalid("A system can't rely on itself.") }
  check_all_exist(db, details.relies_on)
}

pub fn check_all_exist(db: State, ids: [Text]) {
  if not db.has_systems(ids) {
    fail calls.invalid(
      "A system that you chose has just been removed. Take it off, and save again."
    )
  }
}
