// Who may do what. Everyone who is signed in may read the whole binder, so this is about changes.
// The page is sent the same answers, and so offers only what the server would allow.
import calls
import server/backend { Tx }
import ./roles { Role }
import ./state { SavedDepartment, SavedSystem, SavedTask, State }

pub fn may_record_systems(rank: Int) -> Bool { rank >= Role.technician.rank() }

// An export that takes `Staff` tests this by itself.
pub fn is_admin(rank: Int) -> Bool { rank >= Role.admin.rank() }

pub fn check_records_systems(tx: Tx) {
  if not may_record_systems(tx.role) {
    fail calls.forbidden("Only technical staff can change systems.")
  }
}

pub fn system_to_change(db: State, tx: Tx, id: Str) -> SavedSystem {
  check_records_systems(tx)
  db.systems.get(id) else fail calls.not_found("That system has been removed.")
}

pub fn department(db: State, id: Str) -> SavedDepartment {
  db.departments.get(id) else fail calls.not_found("That department has been removed.")
}

// The ids of the departments whose tasks this user may change.
pub fn edited_by(db: State, user_id: Str) -> List<Text> {
  claim every id: Text { result.has(id) == db.is_editor(user_id, id) }

  db.departments.all().keys().filter(id => db.is_editor(user_id, id))
}

pub fn check_edits(db: State, tx: Tx, department_id: Str) {
  // The rules would all hold if every editor were refused, so this claims exactly who is let in.
  claim succeeds == db.is_editor(tx.user_id, department_id)

  _ = department(db, department_id)
  if not db.is_editor(tx.user_id, department_id) {
    fail calls.forbidden("Only this department's editors can change its tasks.")
  }
}

pub fn task_to_change(db: State, tx: Tx, id: Str) -> SavedTask {
  task = db.tasks.get(id) else fail calls.not_found("That task has been removed.")
  check_edits(db, tx, task.department_id)
  task
}
