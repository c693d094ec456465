// The tests that `State.rules` makes of each change, from `before` to `after`. They're a check on
// the mutations, so they mustn't call access.stet or `names.is_new_twin`.
import ../share/patient_details { is_fit_to_save }
import ./names { key_of }
import ./roles { Role }
import ./state { Checked, State }

// ## Who may change what

pub fn may_set_names(before: State, after: State, user_id: Str, rank: Int) -> Bool {
  after.names.all_changes(before.names, (member_id, _, _) => member_id == user_id)
    or rank >= Role.admin.rank()
}

pub fn may_change_systems(before: State, after: State, rank: Int) -> Bool {
  after.systems.all_changes(before.systems, (_, _, _) => rank >= Role.technician.rank())
}

pub fn may_change_departments(before: State, after: State, rank: Int) -> Bool {
  after.departments.all_changes(before.departments, (_, _, _) => rank >= Role.admin.rank())
}

// Nobody becomes an editor and uses that in the same change, except by loading the example.
pub fn may_change_tasks(before: State, after: State, user_id: Str) -> Bool {
  was_empty = has_empty_binder(before)
  after.tasks.all_changes(before.tasks, (_, old_task, new_task) => {
    (old_task is not some(was) or before.is_editor(user_id, was.department_id))
      and (new_task is not some(now) or after.is_editor(user_id, now.department_id))
      and (new_task is not some(now) or before.is_editor(user_id, now.department_id) or was_empty)
  })
}

pub fn moves_no_task(before: State, after: State) -> Bool {
  after.tasks.all_changes(before.tasks, (_, old_task, new_task) => {
    old_task is none or new_task is none or old_task?.department_id == new_task?.department_id
  })
}

// ## The Example label
// It tells readers that something is made up, so only an empty binder may be given it.

// Every task has a department, so this needn't count tasks.
fn has_empty_binder(db: State) -> Bool { db.systems.size() == 0 and db.departments.size() == 0 }

pub fn records_checker(before: State, after: State, own_check: Checked) -> Bool {
  was_empty = has_empty_binder(before)
  after.tasks.all_changes(before.tasks, (_, old_task, new_task) => {
    new_task is not some(now)
      or now.checked == own_check
      or (was_empty and old_task is none and now.is_example())
  })
}

pub fn labels_no_real_system(before: State, after: State) -> Bool {
  was_empty = has_empty_binder(before)
  after.systems.all_changes(before.systems, (_, _, new_system) => {
    new_system is not some(now) or not now.is_example or was_empty
  })
}

// ## New text
// Earlier releases saved text and names that these would refuse. So they test only new values, and
// aren't invariants, which would stop the server from starting on those rows.

pub fn screens_new_text(before: State, after: State) -> Bool {
  after.systems.all_new_values(before.systems, it => it.details, it => it.is_fit_to_save())
    and after.tasks.all_new_values(before.tasks, it => it.details, it => it.is_fit_to_save())
    and after.departments.all_new_values(
      before.departments,
      it => it.details.name,
      name => is_fit_to_save(name),
    )
}

// This watches each name as it's spelled, and not its key, so that a twin's respelling is new too.
pub fn adds_no_twin(before: State, after: State) -> Bool {
  State { systems, departments, tasks, .. } = after
  systems.all_new_values(
    before.systems,
    it => it.details.name,
    name => systems.count_by(it => it.name, key_of(name)) == 1,
  )
    and departments.all_new_values(
      before.departments,
      it => it.details.name,
      name => departments.count_by(it => it.name, key_of(name)) == 1,
    )
    and tasks.all_changes(before.tasks, (_, old_task, new_task) => {
      new_task is not some(now)
        or (old_task is some(was)
          and was.department_id == now.department_id
          and was.details.title == now.details.title)
        or tasks.count_by(it => it.title, now.title_key()) == 1
    })
}
