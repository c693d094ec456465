// Reading the binder. The page fetches all of it at once, so that it goes on working when the
// network is one of the things that have failed.
import server/backend { User }
import ../share/model { Binder, Check, Department, System, Task }
import ./account
import ./state { SavedDepartment, SavedTask, State }

// Everyone who is signed in gets the same answer.
export query contents(_user: User, db: State) -> Binder {
  Binder {
    systems: db.systems
      .all_by(it => it.name)
      .map(row => { System { id: row.key(), details: row.value().details } }),
    departments: db.departments
      .all_by(it => it.name)
      .map(row => { shown_department(db, row.key(), row.value()) }),
    tasks: db.tasks.all_by(it => it.title).map(row => shown_task(db, row.key(), row.value())),
  }
}

fn shown_department(db: State, id: Text, saved: SavedDepartment) -> Department {
  editor_names = saved.details.editors.map(editor => account.name_of(db, editor))
  Department { id, name: saved.details.name, editor_names }
}

fn shown_task(db: State, id: Text, saved: SavedTask) -> Task {
  checked = saved.checked.map(it => Check { name: account.name_of(db, it.user_id), at: it.at })
  Task { id, department_id: saved.department_id, details: saved.details, checked }
}
