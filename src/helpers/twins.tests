// What a release that compared names less strictly may have saved.
import ../../share/wording { Name, Title }
import ../state { DepartmentDetails, SavedDepartment, SavedSystem, SavedTask, State }
import ./contents { system_details, task_details }

// A scene's server can't be made to save twins any more, so this is the state that it would open.
pub fn saved_with_twins() -> State {
  var db = State {}
  for (id, gap) in [("first", " "), ("second", "  ")] {
    db.systems.insert(id, SavedSystem { details: system_details(Name("Desk{gap}phones")) })
    details = DepartmentDetails { name: Name("Main{gap}theatres"), editors: ["ada"] }
    db.departments.insert(id, SavedDepartment { details })
    task = task_details(Title("Reach{gap}a porter"))
    db.tasks.insert(id, SavedTask { department_id: "first", details: task, checked: none })
  }

  db
}
