// What the server saves, and the rules that it follows. Rows are held in memory, and each change is
// synced to a log on disk before the reply is sent.
import server/members
import server/saved_state
import server/store
import ../share/model { SystemDetails, TaskDetails }
import ../share/wording { Name }
import ./names { key_of }
import ./roles { Role }
import ./state_rules

// A form shows the message that follows each `where`.
pub type UserName = Text
  where not it.is_blank() and it.char_count() <= 100, "Enter a name of up to 100 characters."

pub data SavedSystem { details: SystemDetails, is_example: Bool = false }

// No index of names is unique, since an earlier release saved some that now count as the same.
// `State.rules` stops any more.
pub data SystemIndexes { name: store.Index<Text> }

pub SystemIndexes is store.Indexes<Text, SavedSystem> {
  fn add_keys(edit self, _id: Text, system: SavedSystem) { @name.add(key_of(system.details.name)) }
}

pub data DepartmentDetails { name: Name, editors: List<Text> = [] }  // Editors go by user id.
pub data SavedDepartment { details: DepartmentDetails }
pub data DepartmentIndexes { name: store.Index<Text> }

pub DepartmentIndexes is store.Indexes<Text, SavedDepartment> {
  fn add_keys(edit self, _id: Text, department: SavedDepartment) {
    @name.add(key_of(department.details.name))
  }
}

pub data Checked { user_id: Text, at: Moment }

pub data SavedTask { department_id: Text, details: TaskDetails, checked: Checked? }
pub data TaskIndexes { department: store.Index<Text>, title: store.Index<(Text, Text)> }

// Only a task from the example is unchecked.
pub fn SavedTask.is_example(self) -> Bool { @checked is none }

pub fn SavedTask.title_key(self) -> (Text, Text) { (@department_id, key_of(@details.title)) }

pub TaskIndexes is store.Indexes<Text, SavedTask> {
  fn add_keys(edit self, _id: Text, task: SavedTask) {
    @department.add(task.department_id)
    @title.add(task.title_key())
  }
}

// Everyone who is signed in may read all of these rows, so none of them is private.
pub type State {
  // By user id. Show these to others, and not email addresses.
  pub names: store.Table<Text, UserName> = store.Table(),
  // by id
  pub systems: store.Table<Text, SavedSystem, store.InMemory, SystemIndexes> = store.Table(),
  pub departments: store.Table<Text, SavedDepartment, store.InMemory, DepartmentIndexes> =
    store.Table(),
  pub tasks: store.Table<Text, SavedTask, store.InMemory, TaskIndexes> = store.Table(),
}

pub State is store.Tables

pub const database = saved_state.Database<State>.new()

// Users sign in with an email address that they've shown is theirs. Their session is in a cookie.
pub const store_options: saved_state.Options = saved_state.Options {
  members: members.Options {
    token_transport: :cookie,
    names: :confirmed_emails,
    // So that an admin who leaves can be removed by another.
    top_role: Role.admin.rank(),
  },
}

pub State is saved_state.Stored {
  keeps_members = true
  keeps_jobs = true
  staff_role = Role.admin.rank()  // The lowest rank for an export that takes `Staff`.

  // This runs after every change, whichever mutation or job made it. If a rule is broken, nothing
  // is saved. Each has a function in state_rules.stet.
  fn rules(before: State, after: State, edit tx: saved_state.Tx) {
    // A new table won't compile until it's listed here, which is the time to give it a rule.
    State { names: _, systems: _, departments: _, tasks: _ } = after
    (user_id, rank) = (copy tx.user_id, tx.role)

    kept_names = tx.keeps_rule(
      "only an admin can set someone else's name",
      state_rules.may_set_names(before, after, user_id, rank),
    )
    proved require kept_names

    kept_systems = tx.keeps_rule(
      "only technical staff change systems",
      state_rules.may_change_systems(before, after, rank),
    )
    proved require kept_systems

    kept_departments = tx.keeps_rule(
      "only an admin changes departments and their editors",
      state_rules.may_change_departments(before, after, rank),
    )
    proved require kept_departments

    kept_tasks = tx.keeps_rule(
      "only a department's editors change its tasks",
      state_rules.may_change_tasks(before, after, user_id),
    )
    proved require kept_tasks

    kept_in_place =
      tx.keeps_rule("a task stays in its department", state_rules.moves_no_task(before, after))
    proved require kept_in_place

    kept_checker = tx.keeps_rule(
      "whoever saves a task is its checker, unless it's the example",
      state_rules.records_checker(before, after, Checked { user_id, at: tx.now }),
    )
    proved require kept_checker

    kept_label = tx.keeps_rule(
      "a system that someone saves isn't labeled as an example",
      state_rules.labels_no_real_system(before, after),
    )
    proved require kept_label

    kept_screened = tx.keeps_rule(
      "new text is screened for patient details",
      state_rules.screens_new_text(before, after),
    )
    proved require kept_screened

    tx.guard_rule("a new name isn't the same as another", state_rules.adds_no_twin(before, after))
  }

  // These hold for all the rows, so a new release also tests them on the rows that it starts with.
  fn invariants(before: State, after: State, edit checks: saved_state.Checks) {
    State { systems, departments, tasks, .. } = after

    links_exist = systems.all_new_values(
      before.systems,
      system => system.details.relies_on,
      ids => after.has_systems(ids),
    )
    kept_links_exist = checks.keeps_rule("a system only relies on systems that exist", links_exist)
    proved require kept_links_exist

    no_self_link = systems.all_changes(before.systems, (id, _, new_system) => {
      new_system is not some(now) or not now.details.relies_on.has(id)
    })

    kept_no_self_link = checks.keeps_rule("no system relies on itself", no_self_link)
    proved require kept_no_self_link

    needs_exist = tasks.all_new_values(
      before.tasks,
      task => task.details.systems_needed(),
      ids => after.has_systems(ids),
    )
    kept_needs_exist = checks.keeps_rule("a workaround only needs systems that exist", needs_exist)
    proved require kept_needs_exist

    none_in_use = systems.all_changes(before.systems, (id, _, _) => {
      systems.has(id) or (after.system_relying_on(id) is none and after.task_needing(id) is none)
    })

    kept_none_in_use = checks.keeps_rule("a system that's in use isn't removed", none_in_use)
    proved require kept_none_in_use

    has_department = tasks.all_new_values(
      before.tasks,
      task => task.department_id,
      id => departments.has(id),
    )
      and departments.all_changes(
        before.departments,
        (id, _, _) => departments.has(id) or not after.has_tasks_in(id),
      )
    kept_has_department = checks.keeps_rule("every task has a department", has_department)
    proved require kept_has_department
  }
}

// The rules and the mutations both call the functions below, so only their claims would notice a
// mistake in one.

pub fn State.has_systems(self, ids: [Text]) -> Bool {
  claim result == (every id in ids { @systems.row(id) is not none })

  ids.all(id => @systems.has(id))
}

pub fn State.system_relying_on(self, id: Str) -> SavedSystem? {
  claim (result is none) == (every other: Text {
    if @systems.row(other) is some(system) { not system.details.relies_on.has(id) }
  })

  @systems.all().values().first_where(system => system.details.relies_on.has(id))
}

pub fn State.task_needing(self, id: Str) -> SavedTask? {
  claim (result is none) == (every task_id: Text {
    if @tasks.row(task_id) is some(task) {
      every it in task.details.workarounds { not it.needs.has(id) }
    }
  })

  @tasks.all().values().first_where(task => task.details.workarounds.any(it => it.needs.has(id)))
}

pub fn State.has_tasks_in(self, department_id: Str) -> Bool {
  claim result or (every id: Text { @tasks.row(id)?.department_id != department_id })

  @tasks.count_by(it => it.department, department_id) > 0
}

pub fn State.is_editor(self, user_id: Str, department_id: Str) -> Bool {
  claim result
    == (@departments.row(department_id) is some(row) and row.details.editors.has(user_id))

  @departments.get(department_id) is some(department) and department.details.editors.has(user_id)
}
