// Every task in the binder.
import fields
import icons { Icon }
import locale
import extra/data_table { DataTable }
import ../../share/model { Binder }
import ../../share/review { Finding, review }
import ./freshness { Freshness, freshness_of }
import ./layout { Shell }
import ./lookup
import ./source

data TaskRow {
  id: Text,
  title: Text,
  department: Text,
  workarounds: Int,
  weak_points: Int,
  checked: Moment?,
  freshness: Freshness,
}

TaskRow is fields.Fields

fn TaskRow.new(contents: Binder, finding: Finding, now: Moment) -> TaskRow {
  task = finding.task
  TaskRow {
    id: task.id,
    title: task.details.title,
    department: lookup.department_name(contents.departments, task.department_id),
    workarounds: task.details.workarounds.size,
    weak_points: finding.weak_points.size,
    checked: task.checked?.at,
    freshness: freshness_of(task, now),
  }
}

view TasksScreen() at "/tasks" in Shell {
  live contents = source.contents
  live me = source.me
  var now = Clock.now()

  live rows = review(@contents.systems, @contents.tasks).map(it => TaskRow(@contents, it, @now))
  live statuses =
    Freshness.all.map(it => data_table.FilterOption { value: it.name, label: it.label })
  live columns = [
    data_table.column("title", "Task", cell_class: "wrap"),
    data_table.column("department", "Department", filter: true),
    data_table.column("workarounds", "Workarounds"),
    data_table.column("weak_points", "Weak points"),
    data_table.column("checked", "Last checked"),
    data_table.column("freshness", "Status", options: @statuses),
  ]
  live table = data_table.table(@rows, row => row.id, @columns, default_sort: "department,title")

  <title>"Tasks"</title>
  <main class="flow">
    <header>
      <hgroup>
        <h1>"Tasks"</h1>
        <p>"Each department keeps its own routine tasks, and checks them once a year."</p>
      </hgroup>
      if not @me.edits.is_empty() {
        <a class="button primary" href="/tasks/new"><Icon name={icons.plus}/>"New task"</a>
      }
    </header>
    <DataTable table={@table} label="Tasks" empty="No tasks have been listed yet.">
      view cell(row, field) {
        match field {
          "title" => <a class="row-link" href="/tasks/{row.id}">{row.title}</a>
          "weak_points" => if row.weak_points > 0 {
            <span class="badge danger">"{row.weak_points}"</span>
          } else {
            <span class="muted">"None"</span>
          }
          "checked" => if row.checked is some(at) {
            {locale.moment_date(at)}
          } else {
            <span class="muted">"Never"</span>
          }
          "freshness" => <span class="status {row.freshness.tone}">{row.freshness.label}</span>
          else => "{@table.cell_text(row, field)}"
        }
      }
    </DataTable>
  </main>
}
