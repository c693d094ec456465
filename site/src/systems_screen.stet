// Every system, and what each relies on.
import fields
import icons { Icon }
import extra/data_table { DataTable }
import widgets/tabs
import ../../share/model { Binder, System }
import ../../share/review { Finding, review }
import ./example_badges { SystemExampleBadge }
import ./impact { impact_of }
import ./layout { Shell }
import ./lookup
import ./source
import ./system_dialogs { NewSystemDialog }
import ./system_map { SystemMap }

table Presentation | label: Str {
  map              | "Map"
  list             | "List"
}

view SystemsScreen(edit show: Presentation = :map) at "/systems" in Shell {
  live contents = source.contents
  live me = source.me
  var is_adding = false

  <title>"Systems"</title>
  <main class="flow">
    <header>
      <hgroup>
        <h1>"Systems"</h1>
        <p>"Technical staff record what each system relies on, so that readers needn't know."</p>
      </hgroup>
      if @me.may_record_systems {
        <button class="primary" on.click={@is_adding = true}>
          <Icon name={icons.plus}/>"New system"
        </button>
      }
    </header>
    if @contents.systems.is_empty() {
      <p class="empty">"No systems have been recorded yet."</p>
    } else {
      <tabs.Tabs
        id="systems"
        aria-label="Show as"
        items={Presentation.all}
        selected={@show}
        on.select={@show = value}
      >
        view label(it) { {it.label} }
      </tabs.Tabs>
      <tabs.Panel id="systems">
        match @show {
          :map => <SystemMap systems={@contents.systems}/>
          :list => <SystemTable contents={@contents}/>
        }
      </tabs.Panel>
    }
    if @is_adding {
      <NewSystemDialog others={@contents.systems} on.close={@is_adding = false}/>
    }
  </main>
}

data SystemRow {
  id: Text,
  name: Text,
  is_example: Bool,
  group: Text,
  relies_on: Text,
  takes_down: Int,
  stops: Int,
}

SystemRow is fields.Fields

fn SystemRow.new(systems: [System], findings: [Finding], system: System) -> SystemRow {
  impact = impact_of(systems, findings, system.id)
  SystemRow {
    id: system.id,
    name: system.details.name,
    is_example: system.is_example,
    group: system.details.kind.label,
    relies_on: lookup.system_names(systems, system.details.relies_on).join(", "),
    takes_down: impact.takes_down.size,
    stops: impact.stops.size,
  }
}

view SystemTable(contents: Binder) {
  live findings = review(contents.systems, contents.tasks)
  live rows = contents.systems.map(system => SystemRow(contents.systems, @findings, system))
  live columns = [
    data_table.column("name", "System"),
    data_table.column("group", "Group", filter: true),
    data_table.column("relies_on", "Relies on", cell_class: "wrap"),
    data_table.column("takes_down", "Systems it takes down"),
    data_table.column("stops", "Tasks it stops"),
  ]
  live table = data_table.table(@rows, row => row.id, @columns, default_sort: "name")

  <DataTable table={@table} label="Systems">
    view cell(row, field) {
      match field {
        "name" => {
          <a class="row-link" href="/systems/{row.id}">{row.name}</a>
          <SystemExampleBadge is_example={row.is_example}/>
        }
        "stops" if row.stops > 0 => <span class="badge danger">"{row.stops}"</span>
        else => "{@table.cell_text(row, field)}"
      }
    }
  </DataTable>
}
