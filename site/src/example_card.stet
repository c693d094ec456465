// Offers an admin to remove the example, for as long as any of it is left.
import locale
import widgets/dialog
import widgets/toasts
import ../../share/example_removal { Removal, has_example }
import ../../share/model { Binder }
import ../../src/example

// `edits` has the ids of the admin's departments.
pub view ExampleCard(contents: Binder, edits: [Text]) {
  live removal = Removal(contents, edits)
  live exceptions = what_stays(contents, @removal)

  if has_example(contents) {
    <div class="card stack">
      <h2>"Finished with the example?"</h2>
      <p class="muted">"Remove the tasks and systems that are still labeled Example."</p>
      for exception in @exceptions { <p>{exception}</p> }
      <div>
        <button on.click={await ask_and_remove(@removal, @exceptions)}>"Remove the example"</button>
      </div>
    </div>
  }
}

fn ask_and_remove(asked: Removal, exceptions: [Text]) {
  going: Text = "{counted(asked)} will go. The departments, their editors and whatever isn't labeled Example will stay."
  if await dialog.confirm(
    "Remove the example?",
    ([going] + exceptions).join(" "),
    accept: "Remove it",
    is_destructive: true,
  ) {
    removed = await Server.example.remove(asked)
    toasts.show("Removed {counted(removed)}", kind: :success)
  }
}

fn counted(removal: Removal) -> Text {
  tasks = removal.task_ids.size.with_noun("task", "tasks")
  "{tasks} and {removal.system_ids.size.with_noun("system", "systems")}"
}

// Says what's labeled Example but can't go yet, and why.
fn what_stays(contents: Binder, removal: Removal) -> List<Text> {
  var exceptions = List<Text>()
  tasks = contents.tasks.filter(it => it.is_example() and not removal.task_ids.has(it.id))
  if not tasks.is_empty() {
    departments = contents.departments
      .filter(department => tasks.any(it => it.department_id == department.id))
      .map(it => it.name)
    exceptions.push(
      "{tasks.size.with_noun("example task stays", "example tasks stay")}, since you aren't an editor of {locale.list(departments, list_type: :disjunction)}."
    )
  }

  systems = contents.systems.filter(it => it.is_example and not removal.system_ids.has(it.id))
  if not systems.is_empty() {
    names = locale.list(systems.map(it => Text(it.details.name)))
    exceptions.push(
      "An example system stays while a remaining task or system needs it. That keeps {names}."
    )
  }

  exceptions
}
