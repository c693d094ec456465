// One task, with all of its workarounds. The reader's ticks apply here too.
import locale
import ../../share/advice { is_possible }
import ../../share/model { Binder, System, Task, Workaround }
import ../../share/outage { Outage }
import ../../share/review { review }
import ./freshness { freshness_of }
import ./layout { Missing, Shell }
import ./lookup
import ./source
import ./task_buttons { EditorButtons }
import ./ticks
import ./weak_points { WeakPoints }
import ./workaround_parts { Needs, RuledOut, Steps }

view TaskScreen(id: Text) at "/tasks/{id}" in Shell {
  live contents = source.contents
  live me = source.me

  if @contents.tasks.first_where(it => it.id == id) is some(found) {
    <TaskPage contents={@contents} task={found} may_edit={@me.edits.has(found.department_id)}/>
  } else {
    <Missing message="That task isn't in the binder." back="/tasks" label="See all tasks"/>
  }
}

view TaskPage(contents: Binder, task: Task, may_edit: Bool) {
  live outage = Outage(contents.systems, ticks.among(contents.systems))
  live ruled_out = task.details.workarounds.count(it => not is_possible(@outage, it))

  <title>{task.details.title}</title>
  <main class="flow">
    <header>
      <hgroup>
        <h1>{task.details.title}</h1>
        <p>
          "{lookup.department_name(contents.departments, task.department_id)} · Workarounds, in order of preference"
        </p>
      </hgroup>
      if may_edit {
        <EditorButtons task={task} is_all_shown={@ruled_out == 0}/>
      }
    </header>
    if @ruled_out > 0 {
      <div class="alert warning row">
        <p>"Your ticks rule out {@ruled_out.with_noun("workaround", "workarounds")} here."</p>
        if @ruled_out == task.details.workarounds.size {
          <strong>"None is left, so tell the person in charge of your area."</strong>
        }
        <button class="small end" on.click={ticks.clear()}>"Clear ticks"</button>
      </div>
    }
    <div class="with-margin">
      <ol class="sheet workarounds">
        for workaround in task.details.workarounds {
          <WorkaroundItem systems={contents.systems} outage={@outage} workaround={workaround}/>
        }
      </ol>
      <aside>
        <Resilience systems={contents.systems} task={task}/>
        <Upkeep contents={contents} task={task}/>
      </aside>
    </div>
  </main>
}

view WorkaroundItem(systems: [System], outage: Outage, workaround: Workaround) {
  <li>
    if is_possible(outage, workaround) {
      <div>
        <h3>{workaround.title}</h3>
        <Steps workaround={workaround}/>
        <Needs systems={systems} workaround={workaround}/>
      </div>
    } else {
      <ul><RuledOut systems={systems} outage={outage} workaround={workaround}/></ul>
    }
  </li>
}

view Resilience(systems: [System], task: Task) {
  live weak_points = review(systems, [task])[0].weak_points

  <section>
    <h2>"Weak points"</h2>
    if @weak_points.is_empty() {
      <p class="status success">"None. It survives any single failure."</p>
    } else {
      <p class="muted">"Any one of these would defeat every workaround."</p>
      <WeakPoints
        systems={systems}
        workarounds={task.details.workarounds}
        weak_points={@weak_points}
      />
    }
  </section>
}

view Upkeep(contents: Binder, task: Task) {
  var now = Clock.now()
  live freshness = freshness_of(task, @now)
  live editors =
    contents.departments.first_where(it => it.id == task.department_id)?.editor_names else []

  <section class="upkeep">
    <h2>"Upkeep"</h2>
    <p class="status {@freshness.tone}">{@freshness.label}</p>
    <p class="muted">
      if task.checked is some(check) {
        "Checked by {check.name} on {locale.moment_date(check.at)}."
      } else {
        "This is made up, and no editor has confirmed it."
      }
    </p>
    <p class="muted">
      if @editors.is_empty() {
        "This department has no editor. If something is wrong, tell an admin."
      } else {
        "If something is wrong, tell {locale.list(@editors, :disjunction)}."
      }
    </p>
  </section>
}
