// Reading and changing what's in the binder, by calls and with no page.
import calls { Edit, Seen }
import server/scenarios { TestClient }
import ../../share/model { Binder, System, SystemDetails, Task, TaskDetails, Workaround }
import ../../share/wording { Name, Title }
import ../../share/written_task { WrittenTask }
import ../binder
import ../departments { DepartmentDetails, ManagedDepartment }
import ../example
import ../routine_tasks { SeenTask }
import ../systems
import ./accounts { invited, signed_in }

// Loads the example, and returns the admin, who then edits all of its departments.
pub fn with_example() -> TestClient {
  admin = signed_in("admin")
  admin.send(Server.example.load())
  admin
}

pub fn contents_for(someone: TestClient) -> Binder { someone.send(Server.binder.contents()) }

// How many tasks and how many systems the binder has.
pub fn sizes(someone: TestClient) -> (Int, Int) {
  contents = contents_for(someone)
  (contents.tasks.size, contents.systems.size)
}

// ## Systems

pub fn system_details(name: Name, relies_on: List<Text> = []) -> SystemDetails {
  SystemDetails { name, kind: :infrastructure, relies_on }
}

pub fn add_system(technician: TestClient, name: Name, relies_on: List<Text> = []) -> Text {
  technician.send(Server.systems.add(system_details(name, relies_on)))
}

pub fn system_named(someone: TestClient, name: Str) -> System {
  all = contents_for(someone).systems
  all.first_where(it => it.details.name == name) else panic("no such system")
}

// To save it unchanged, which takes its Example label off, pass `_ => {}`.
pub fn save_system(technician: TestClient, name: Str, change: fn(edit SystemDetails)) {
  seen = system_named(technician, name)
  var now = copy seen.details
  change(edit now)
  _ = technician.send(Server.systems.update(seen.id, Edit.of(seen.details, now)))
}

// ## Departments

pub fn add_department(name: Name, editors: List<Text> = []) -> Text {
  signed_in("admin").send(Server.departments.add(DepartmentDetails { name, editors }))
}

// Returns someone who edits a new department, and its id.
pub fn editor_of(department: Name, name: Str) -> (TestClient, Text) {
  (editor, editor_id) = invited(name)
  (editor, add_department(department, [editor_id]))
}

pub fn department_named(name: Str) -> ManagedDepartment {
  all = signed_in("admin").send(Server.departments.list())
  all.first_where(it => it.details.name == name) else panic("no such department")
}

pub fn set_editors(department: Str, editors: List<Text>) {
  seen = department_named(department)
  change = Edit.of(seen.details, DepartmentDetails { ..seen.details, editors })
  _ = signed_in("admin").send(Server.departments.update(seen.id, change))
}

pub fn add_editor(department: Str, editor_id: Text) {
  set_editors(department, department_named(department).details.editors + [editor_id])
}

pub fn remove_departments(admin: TestClient) {
  for it in admin.send(Server.departments.list()) {
    admin.send(Server.departments.remove(Seen.of(it)))
  }
}

// ## Tasks

// A task with one workaround.
pub fn task_details(title: Title, needs: List<Text> = []) -> TaskDetails {
  TaskDetails { title, workarounds: [Workaround { id: "1", title: "Walk there", needs }] }
}

pub fn as_written(title: Title, needs: List<Text> = []) -> WrittenTask {
  WrittenTask(task_details(title, needs))
}

pub fn all_tasks(someone: TestClient) -> List<Task> { contents_for(someone).tasks }

pub fn task_named(someone: TestClient, title: Str) -> Task {
  all_tasks(someone).first_where(it => it.details.title == title) else panic("no such task")
}

pub fn as_seen(task: Task) -> Seen<SeenTask> {
  Seen.of(SeenTask { id: task.id, details: task.details })
}

pub fn still_correct(editor: TestClient, title: Str) {
  editor.send(Server.routine_tasks.confirm(as_seen(task_named(editor, title))))
}
