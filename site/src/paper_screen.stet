// A copy to print, for the day that the binder itself is down. Paper can't follow ticks, so each
// workaround lists every system that would defeat it, however indirectly.
import icons { Icon }
import locale
import ../../share/model { System, Task, Workaround }
import ../../share/review { Failure, single_failures, weak_points }
import ./department_filter { DepartmentFilter, is_shown }
import ./example_badges { TaskExampleBadge }
import ./layout { Shell }
import ./lookup
import ./source
import ./workaround_parts { Steps }

view PaperScreen(edit department: Text = "") at "/paper" in Shell {
  live contents = source.contents
  live failures = single_failures(@contents.systems)
  live shown = @contents.tasks.filter(it => is_shown(@contents.departments, @department, it))

  <title>"Downtime workarounds"</title>
  <main class="flow">
    <header>
      <hgroup>
        <h1>"Downtime workarounds"</h1>
        <p>
          if source.as_of is some(it) { "Paper copy of {locale.moment_date(it)}. " }
          "For each task, use the first workaround whose systems are all working. If none is left, tell the person in charge of your area."
        </p>
      </hgroup>
      <div class="row controls">
        <DepartmentFilter departments={@contents.departments} chosen={edit @department}/>
        <button class="primary" on.click={Window.print()}>
          <Icon name={icons.printer}/>"Print"
        </button>
      </div>
    </header>
    <p class="alert controls">
      "This copy ignores your ticks. Keep it in the downtime box, for when this site can't be reached."
    </p>
    if @shown.is_empty() { <p class="empty">"There are no tasks to print yet."</p> }
    for it in @contents.departments if @shown.any(task => task.department_id == it.id) {
      <div class="divider">
        <h2>{it.name}</h2>
        <div class="sheet">
          for listed in @shown if listed.department_id == it.id {
            <PaperTask systems={@contents.systems} failures={@failures} task={listed}/>
          }
        </div>
      </div>
    }
  </main>
}

view PaperTask(systems: [System], failures: [Failure], task: Task) {
  <article aria-label={task.details.title}>
    <header>
      <h3>{task.details.title}</h3>
      <TaskExampleBadge is_example={task.is_example()}/>
      if task.checked is some(check) { <small>"Checked {locale.moment_date(check.at)}"</small> }
    </header>
    for at, workaround in task.details.workarounds {
      <PaperWorkaround
        systems={systems}
        failures={failures}
        number={at + 1}
        workaround={workaround}
      />
    }
  </article>
}

view PaperWorkaround(systems: [System], failures: [Failure], number: Int, workaround: Workaround) {
  live names = lookup.system_names(systems, weak_points(failures, [workaround]))

  <div class="choice">
    <div>
      <h4>"Choice {number}: {workaround.title}"</h4>
      <Steps workaround={workaround}/>
    </div>
    <p class="unless">
      if @names.is_empty() {
        <strong>"Needs no system."</strong>
      } else {
        <strong>"Skip if down: "</strong>
        {locale.list(@names, :disjunction)}
      }
    </p>
  </div>
}
