// The screens on which an editor writes a new task, or changes one.
import drafts
import editing { Draft }
import router
import ../../share/model { Department, System, Task }
import ../../share/written_task { WrittenTask }
import ../../src/routine_tasks
import ./layout { Missing, NeedsServer, Shell }
import ./source
import ./task_fields { EditorNotes, TaskFields, add_workaround }
import ./unsaved_changes { ChangesInWords, LostWarning, earlier_drafts }

view NewTaskScreen() at "/tasks/new" in Shell {
  <NeedsServer name="The task form"><NewTaskPage/></NeedsServer>
}

view NewTaskPage() {
  live contents = source.contents
  live me = source.me
  live own = @contents.departments.filter(department => @me.edits.has(department.id))

  if @own.is_empty() {
    <Missing
      message="Only a department's editors can add tasks."
      back="/tasks"
      label="See all tasks"
    />
  } else {
    <NewTaskForm systems={@contents.systems} departments={@own}/>
  }
}

view NewTaskForm(systems: [System], departments: [Department]) {
  var draft = Draft<WrittenTask>.blank().preset((edit new) => add_workaround(edit new, "first"))

  <title>"New task"</title>
  <main class="flow">
    <h1>"New task"</h1>
    <div class="with-margin">
      <form
        edits={edit @draft}
        key={1}
        on.submit={
          id = await Server.routine_tasks.add(form)
          form.reset()
          router.replace("/tasks/{id}")
        }
      >
        <label>
          "Department"
          <select name="department_id" required>
            if departments.size > 1 { <option value="">"Choose one"</option> }
            for department in departments {
              <option value={department.id}>{department.name}</option>
            }
          </select>
        </label>
        <TaskFields systems={systems} saved={[]} draft={edit @draft}/>
        <drafts.Autosave name="new task"/>
        <footer>
          <button
            type="button"
            on.click={
              form.reset()
              router.push("/tasks")
            }
          >
            "Cancel"
          </button>
          <button class="primary">"Add task"</button>
        </footer>
      </form>
      <EditorNotes systems={systems} draft={@draft}/>
    </div>
  </main>
}

view EditTaskScreen(id: Text) at "/tasks/{id}/edit" in Shell {
  <NeedsServer name="The task form"><EditTaskPage id={id}/></NeedsServer>
}

view EditTaskPage(id: Text) {
  live contents = source.contents
  live me = source.me

  match @contents.tasks.first_where(it => it.id == id) {
    none => <Missing message="That task isn't in the binder." back="/tasks" label="See all tasks"/>
    some(found) if @me.edits.has(found.department_id) => <EditTaskForm
      key={found.id}
      systems={@contents.systems}
      task={found}
    />
    else => <Missing
      message="Only this department's editors can change its tasks."
      back="/tasks/{id}"
      label="Read the task"
    />
  }
}

view EditTaskForm(systems: [System], task: Task) {
  var draft = Draft.of(WrittenTask(task.details))
  live earlier = earlier_drafts("edit-task", @draft.value() == WrittenTask(task.details))

  // `lost` is what its editor was told of, before saving or canceling changed what would fit.
  fn leave(lost: [drafts.Summary]) {
    for it in lost { drafts.discard(it) }
    router.return_to("/tasks/{task.id}")
  }

  <title>"Edit a task"</title>
  <main class="flow">
    <h1>"Edit a task"</h1>
    if not @earlier.lost.is_empty() { <LostWarning/> }
    <div class="with-margin">
      <form
        id="edit-task"
        edits={edit @draft}
        key={task.id}
        on.submit={
          lost = @earlier.lost
          await Server.routine_tasks.update(task.id, form)
          leave(lost)
        }
      >
        <TaskFields systems={systems} saved={task.details.workarounds} draft={edit @draft}/>
        <ChangesInWords systems={systems} saved={task.details} draft={edit @draft}/>
        <drafts.Autosave name="changes to a task"/>
        <footer>
          <button
            type="button"
            on.click={
              form.reset()
              leave(@earlier.lost)
            }
          >
            "Cancel"
          </button>
          <button class="primary">"Save"</button>
        </footer>
      </form>
      <EditorNotes systems={systems} draft={@draft}/>
    </div>
  </main>
}
