// The tasks that a single failure would stop, and the systems that would stop the most.
import icons { Icon }
import ../../share/model { Binder, System }
import ../../share/review { Finding, review }
import ./department_filter { DepartmentFilter, is_shown }
import ./layout { Shell }
import ./lookup
import ./source
import ./weak_points { WeakPoints }

view ReviewScreen(edit department: Text = "") at "/review" in Shell {
  live contents = source.contents
  live me = source.me

  live all_findings = review(@contents.systems, @contents.tasks)
  live findings = @all_findings.filter(it => is_shown(@contents.departments, @department, it.task))
  live at_risk =
    @findings.filter(it => not it.weak_points.is_empty()).sorted_by(it => -it.weak_points.size)
  live culprits = worst_first(@contents.systems, @at_risk)

  <title>"Review"</title>
  <main class="flow">
    <header>
      <hgroup>
        <h1>"Review"</h1>
        <p>"Where would a single failure defeat every workaround?"</p>
      </hgroup>
      <div><DepartmentFilter departments={@contents.departments} chosen={edit @department}/></div>
    </header>
    <dl class="stats">
      <div><dt>"Tasks that one failure would stop"</dt><dd>"{@at_risk.size}"</dd></div>
      <div>
        <dt>"Tasks that survive any one failure"</dt><dd>"{@findings.size - @at_risk.size}"</dd>
      </div>
      <div><dt>"Systems that are a weak point"</dt><dd>"{@culprits.size}"</dd></div>
    </dl>
    if @findings.is_empty() {
      <p class="empty">"There are no tasks to review yet."</p>
    } else if @at_risk.is_empty() {
      <p class="empty">
        <Icon name={icons.shield_check}/>"Each of these tasks survives any single failure."
      </p>
    } else {
      <div class="with-margin">
        <div class="sheet">
          for finding in @at_risk key finding.task.id {
            <FindingRow
              contents={@contents}
              finding={finding}
              may_edit={@me.edits.has(finding.task.department_id)}
            />
          }
        </div>
        <aside><Culprits culprits={@culprits} task_count={@findings.size}/></aside>
      </div>
    }
  </main>
}

view FindingRow(contents: Binder, finding: Finding, may_edit: Bool) {
  live task = finding.task
  live workarounds = @task.details.workarounds

  <article aria-label={@task.details.title}>
    <header>
      <h3><a href="/tasks/{@task.id}">{@task.details.title}</a></h3>
      <p class="muted">
        "{lookup.department_name(contents.departments, @task.department_id)} · {@workarounds.size.with_noun("workaround", "workarounds")}"
      </p>
      if may_edit {
        <a
          class="button small"
          href="/tasks/{@task.id}/edit"
          aria-label="Edit {@task.details.title}"
        >
          <Icon name={icons.pencil}/>
          "Edit"
        </a>
      }
    </header>
    <div>
      <p class="muted">
        if finding.weak_points.size > 1 { "Stopped by any one of" } else { "Stopped by" }
      </p>
      <WeakPoints
        systems={contents.systems}
        workarounds={@workarounds}
        weak_points={finding.weak_points}
      />
    </div>
  </article>
}

// A system, and how many tasks its failure would stop.
data Culprit { key id: Text, name: Text, stops: Int }

fn worst_first(systems: [System], findings: [Finding]) -> List<Culprit> {
  systems
    .map(system => Culprit {
      id: system.id,
      name: system.details.name,
      stops: findings.count(it => it.weak_points.has(system.id)),
    })
    .filter(culprit => culprit.stops > 0)
    .sorted_by(culprit => -culprit.stops)
}

view Culprits(culprits: [Culprit], task_count: Int) {
  <section>
    <h2>"Systems that would stop the most"</h2>
    <ol class="culprits">
      for culprit in culprits {
        <li>
          <a href="/systems/{culprit.id}">{culprit.name}</a>
          <span class="muted">"{culprit.stops} of {task_count.with_noun("task", "tasks")}"</span>
          <div class="bar">
            <div style.width="{culprit.stops * 100 / max(task_count, 1)}%"></div>
          </div>
        </li>
      }
    </ol>
  </section>
}
