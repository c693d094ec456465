// Reading the binder. The page fetches all of it at once, so that it goes on working when the
// network is one of the things that have failed.
import server/backend { User }
import ../share/model { Binder, Department, System }
import ./account
import ./state { SavedDepartment, State }

// Everyone who is signed in gets the same answer.
export query contents(_user: User, db: State) -> Binder {
  Binder {
    systems: db.systems
      .all_by(it => it.name)
      .map(row => { System { id: row.key(), details: row.value().details } }),
    departments: db.departments
      .all_by(it => it.name)
      .map(row => { shown_department(db, row.key(), row.value()) }),
  }
}

fn shown_department(db: State, id: Text, saved: SavedDepartment) -> Department {
  editor_names = saved.details.editors.map(editor => account.name_of(db, editor))
  Department { id, name: saved.details.name, editor_names }
}
