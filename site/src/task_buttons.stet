// What a department's editors can do from a task's screen. These buttons call the server, so
// they're kept apart from that screen, which reads the ticks.
import calls
import icons { Icon }
import router
import widgets/dialog
import widgets/toasts
import ../../share/model { Task }
import ../../src/routine_tasks { SeenTask }

// Nobody should vouch for steps that their ticks have hidden, so confirming waits for
// `is_all_shown`.
pub view EditorButtons(task: Task, is_all_shown: Bool) {
  live decision = calls.deciding_on(SeenTask { id: task.id, details: task.details })

  <div class="row">
    <button
      class="ghost"
      on.click={
        question = "Remove “{task.details.title}”?"
        if await dialog.confirm(
          question,
          "Its workarounds go too.",
          accept: "Remove task",
          is_destructive: true,
        ) {
          await Server.routine_tasks.remove(@decision.seen)
          router.push("/tasks")
        }
      }
    >
      <Icon name={icons.trash_2}/>
      "Remove"
    </button>
    <button
      disabled={not is_all_shown}
      on.click={
        await Server.routine_tasks.confirm(@decision.seen)
        toasts.show("Marked as checked today.", kind: :success)
      }
    >
      <Icon name={icons.check}/>
      "Still correct"
    </button>
    <a class="button primary" href="/tasks/{task.id}/edit"><Icon name={icons.pencil}/>"Edit"</a>
  </div>
}
