// The admins' list of departments and their editors.
import calls
import editing { Draft }
import icons { Icon }
import locale
import widgets/combobox { Option }
import widgets/dialog
import ../../src/departments { DepartmentDetails, ManagedDepartment }
import ../../src/people { Person }
import ./admin_lists { AdminLists }
import ./clashes { PicksClash }
import ./example_card { ExampleCard }
import ./layout { Field, NeedsServer, Shell }
import ./pickers { Picker }
import ./source

view DepartmentsScreen() at "/departments" in Shell {
  <NeedsServer name="Departments"><AdminLists screen={DepartmentsPage}/></NeedsServer>
}

view DepartmentsPage(everyone: List<Person>, all: List<ManagedDepartment>) {
  live contents = source.contents
  var is_adding = false

  <title>"Departments"</title>
  <main class="flow">
    <header>
      <hgroup>
        <h1>"Departments"</h1>
        <p>"Only a department's own editors can change its tasks."</p>
      </hgroup>
      <button class="primary" on.click={@is_adding = true}>
        <Icon name={icons.plus}/>"New department"
      </button>
    </header>
    if all.is_empty() {
      <p class="empty">"Add a department, and choose who edits it."</p>
    }
    <ul class="list" tabindex="-1">
      for department in all {
        <DepartmentRow
          department={department}
          everyone={everyone}
          task_count={@contents.tasks.count(it => it.department_id == department.id)}
        />
      }
    </ul>
    <ExampleCard contents={@contents} edits={source.me.edits}/>
    if @is_adding {
      <NewDepartmentDialog everyone={everyone} on.close={@is_adding = false}/>
    }
  </main>
}

view DepartmentRow(department: ManagedDepartment, everyone: [Person], task_count: Int) {
  live name = department.details.name
  live editors = everyone.filter(it => department.details.editors.has(it.id))
  live decision = calls.deciding_on(department)
  var is_editing = false

  <li>
    <div>
      <strong>{@name}</strong>
      <small>
        "{task_count.with_noun("task", "tasks")}"
        if not @editors.is_empty() { " · Edited by {locale.list(@editors.map(it => it.name))}" }
      </small>
    </div>
    if @editors.is_empty() { <span class="badge warning">"No editor"</span> }
    if task_count == 0 {
      <button
        class="ghost"
        aria-label="Remove {@name}"
        on.click={
          if await dialog.confirm(
            "Remove {@name}?",
            accept: "Remove department",
            is_destructive: true,
          ) {
            await Server.departments.remove(@decision.seen)
          }
        }
      >
        "Remove"
      </button>
    }
    <button aria-label="Edit {@name}" on.click={@is_editing = true}>"Edit"</button>
    if @is_editing {
      <EditDepartmentDialog
        key={department.id}
        department={department}
        everyone={everyone}
        on.close={@is_editing = false}
      />
    }
  </li>
}

view NewDepartmentDialog(everyone: [Person], on.close) {
  var draft = Draft<DepartmentDetails>.blank()

  <dialog.AlertDialog aria-label="New department" on.close={on.close()}>
    <form
      edits={edit @draft}
      key={1}
      on.submit={
        _ = await Server.departments.add(form)
        on.close()
      }
    >
      <h2>"New department"</h2>
      <DepartmentFields everyone={everyone} draft={edit @draft}/>
      <footer>
        <button type="button" on.click={on.close()}>"Cancel"</button>
        <button class="primary">"Add department"</button>
      </footer>
    </form>
  </dialog.AlertDialog>
}

view EditDepartmentDialog(department: ManagedDepartment, everyone: [Person], on.close) {
  var draft = Draft.of(department.details)

  <dialog.AlertDialog aria-label="Edit a department" on.close={on.close()}>
    <form
      edits={edit @draft}
      key={department.id}
      on.submit={
        await Server.departments.update(department.id, form)
        on.close()
      }
    >
      <h2>"Edit a department"</h2>
      <DepartmentFields everyone={everyone} draft={edit @draft}/>
      <PicksClash
        field="editors"
        verb="is edited by"
        nothing="nobody"
        theirs={labels_of(everyone, department.details.editors)}
        mine={labels_of(everyone, @draft.editors.value() else [])}
      />
      <footer>
        <button type="button" on.click={on.close()}>"Cancel"</button>
        <button class="primary">"Save"</button>
      </footer>
    </form>
  </dialog.AlertDialog>
}

// Two people may share a name, so each comes with their address.
fn label_of(person: Person) -> Text { "{person.name} ({person.email})" }

fn labels_of(everyone: [Person], ids: [Text]) -> List<Text> {
  ids.map(id => everyone.first_where(it => it.id == id).map(label_of) else "A removed person")
}

view DepartmentFields(everyone: [Person], edit draft: Draft<DepartmentDetails>) {
  live options = everyone
    .filter(it => not it.is_disabled)
    .map(person => Option { value: person.id, label: label_of(person) })

  <Field label="Name" value={edit @draft.name} required autofocus/>
  <Picker
    label="Editors"
    name="Editors"
    noun="person"
    hint="If someone isn't listed, invite them under People first."
    all={@options}
    chosen={edit @draft.editors}
  />
}
