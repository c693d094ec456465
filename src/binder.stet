// Reading the binder. The page fetches all of it at once, so that it goes on working when the
// network is one of the things that have failed.
import server/backend { User }
import ../share/model { Binder, Check, Department, System, Task }
import ./account
import ./state { SavedDepartment, SavedTask, State }

// Everyone who is signed in gets the same answer.
export query contents(_user: User, db: State) -> Binder {
  // One link that was dropped here would have the page offer a dead workaround.
  claim succeeds and are_the_saved_systems(db, result.systems)
  claim succeeds and are_the_saved_tasks(db, result.tasks)

  // The screens list tasks under their departments, so a missing one would hide its tasks.
  claim succeeds and are_the_saved_departments(db, result.departments)

  saved_in(db)
}

pub fn saved_in(db: State) -> Binder {
  claim are_the_saved_systems(db, result.systems) and are_the_saved_tasks(db, result.tasks)
  claim are_the_saved_departments(db, result.departments)

  // A proof knows that `to_list` has every row of an index, but not that a walk's `map` does.
  systems = db.systems.all_by(it => it.name).to_list()
  departments = db.departments.all_by(it => it.name).to_list()
  tasks = db.tasks.all_by(it => it.title).to_list()
  Binder {
    systems: systems.map(((id, saved)) => System {
      id,
      details: saved.details,
      is_example: saved.is_example,
    }),
    departments: departments.map(((id, saved)) => shown_department(db, id, saved)),
    tasks: tasks.map(((id, saved)) => shown_task(db, id, saved)),
  }
}

fn shown_department(db: State, id: Text, saved: SavedDepartment) -> Department {
  editor_names = saved.details.editors.map(editor => account.name_of(db, editor))
  Department { id, name: saved.details.name, editor_names }
}

fn shown_task(db: State, id: Text, saved: SavedTask) -> Task {
  checked = saved.checked.map(it => Check { name: account.name_of(db, it.user_id), at: it.at })
  Task { id, department_id: saved.department_id, details: saved.details, checked }
}

// ## For the proof
// Each of these says that whatever is listed is just as it was saved, and that nothing is left out.

spec fn are_the_saved_systems(db: State, systems: [System]) -> Bool {
  (every system in systems {
    db.systems.row(system.id) is some(saved)
      and system.details == saved.details
      and system.is_example == saved.is_example
  })
    and every id: Text {
      db.systems.row(id) is none or any it in systems { it.id == id }
    }
}

// A task's details include its workarounds, in order, and what each needs.
spec fn are_the_saved_tasks(db: State, tasks: [Task]) -> Bool {
  (every task in tasks {
    db.tasks.row(task.id) is some(saved)
      and task.details == saved.details
      and task.department_id == saved.department_id
      and task.checked?.at == saved.checked?.at
  })
    and every id: Text {
      db.tasks.row(id) is none or any it in tasks { it.id == id }
    }
}

spec fn are_the_saved_departments(db: State, departments: [Department]) -> Bool {
  (every it in departments { db.departments.row(it.id)?.details.name == it.name })
    and every id: Text {
      db.departments.row(id) is none or any it in departments { it.id == id }
    }
}
