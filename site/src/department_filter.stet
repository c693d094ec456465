// Narrows a screen to one department. The choice is kept in the address, so a ward can bookmark it.
import ../../share/model { Department, Task }

pub view DepartmentFilter(departments: [Department], edit chosen: Text) {
  <select
    aria-label="Department"
    data-never-store=""
    value={if exists(departments, @chosen) { @chosen } else { "" }}
    on.change={@chosen = value}
  >
    <option value="">"All departments"</option>
    for department in departments { <option value={department.id}>{department.name}</option> }
  </select>
}

// A bookmark may name a department that has since been removed, and then every task is shown.
pub fn is_shown(departments: [Department], chosen: Str, task: Task) -> Bool {
  task.department_id == chosen or not exists(departments, chosen)
}

fn exists(departments: [Department], id: Str) -> Bool { departments.any(it => it.id == id) }
