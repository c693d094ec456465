// One system, and what would go with it.
import calls
import icons { Icon }
import router
import widgets/dialog
import ../../share/model { Binder, System, Task }
import ../../share/review { review }
import ../../src/systems
import ./example_badges { SystemExampleBadge }
import ./impact { are_linked, impact_of }
import ./layout { Missing, Shell }
import ./lookup
import ./source
import ./system_dialogs { EditSystemDialog }
import ./system_map { SystemMap }

view SystemScreen(id: Text) at "/systems/{id}" in Shell {
  live contents = source.contents
  live me = source.me

  if @contents.systems.first_where(it => it.id == id) is some(system) {
    <SystemPage contents={@contents} system={system} may_edit={@me.may_record_systems}/>
  } else {
    <Missing message="That system isn't in the binder." back="/systems" label="See all systems"/>
  }
}

view SystemPage(contents: Binder, system: System, may_edit: Bool) {
  live impact = impact_of(contents.systems, review(contents.systems, contents.tasks), system.id)
  live relies_on = contents.systems.filter(other => system.details.relies_on.has(other.id))
  live related = contents.systems.filter(other => are_linked(contents.systems, system.id, other.id))
  live users = contents.tasks.filter(it => it.details.systems_needed().has(system.id))

  <title>{system.details.name}</title>
  <main class="flow">
    <header>
      <hgroup>
        <h1>{system.details.name}</h1>
        <p>
          {system.details.kind.label}
          if not system.details.note.is_blank() { " · {system.details.note}" }
        </p>
        if system.is_example {
          <p>
            <SystemExampleBadge is_example={true}/>
            " This system and its links are made up. The label goes when technical staff save it."
          </p>
        }
      </hgroup>
      if may_edit {
        <TechnicianButtons all_systems={contents.systems} system={system}/>
      }
    </header>
    if @related.size > 1 { <SystemMap systems={@related} subject={system.id}/> }
    <div class="columns">
      <SystemList title="It relies on" listed={@relies_on} empty="No other system."/>
      <SystemList title="It takes down" listed={@impact.takes_down} empty="No other system."/>
      <TaskList title="Tasks that use it directly" contents={contents} listed={@users}/>
      <TaskList title="Tasks that it would stop" contents={contents} listed={@impact.stops}/>
    </div>
  </main>
}

view TechnicianButtons(all_systems: [System], system: System) {
  live decision = calls.deciding_on(system)
  var is_editing = false

  <div class="row">
    <button
      class="ghost"
      on.click={
        if await dialog.confirm(
          "Remove {system.details.name}?",
          accept: "Remove system",
          is_destructive: true,
        ) {
          await Server.systems.remove(@decision.seen)
          router.push("/systems")
        }
      }
    >
      <Icon name={icons.trash_2}/>
      "Remove"
    </button>
    <button class="primary" on.click={@is_editing = true}><Icon name={icons.pencil}/>"Edit"</button>
  </div>
  if @is_editing {
    <EditSystemDialog
      key={system.id}
      system={system}
      others={all_systems.filter(other => other.id != system.id)}
      on.close={@is_editing = false}
    />
  }
}

view SystemList(title: Str, listed: [System], empty: Str) {
  <section aria-label={title}>
    <h2>{title}</h2>
    if listed.is_empty() { <p class="muted">{empty}</p> }
    <ul>
      for system in listed {
        <li><a href="/systems/{system.id}">{system.details.name}</a></li>
      }
    </ul>
  </section>
}

view TaskList(title: Str, contents: Binder, listed: [Task]) {
  <section aria-label={title}>
    <h2>{title}</h2>
    if listed.is_empty() { <p class="muted">"None."</p> }
    <ul>
      for it in listed {
        <li>
          <a href="/tasks/{it.id}">{it.details.title}</a>
          <small class="muted">
            {lookup.department_name(contents.departments, it.department_id)}
          </small>
        </li>
      }
    </ul>
  </section>
}
