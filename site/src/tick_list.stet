// The list in which a reader ticks what is down.
import text_search
import ../../share/model { Kind, System }
import ../../share/outage { Outage }
import ./lookup
import ./ticks

const most_at_a_glance = 20

pub view TickList(systems: [System], ticked: [Text], outage: Outage) {
  var search = ""
  live found = systems.filter(system => text_search.contains(system.details.name, @search.trim()))

  <div class="tick-list">
    <header>
      <h2>"What's down?"</h2>
      <p>"Only you see your ticks."</p>
    </header>
    if systems.size > most_at_a_glance or not @search.is_empty() {
      <input
        type="search"
        aria-label="Find a system"
        placeholder="Find a system"
        data-never-store=""
        value={edit @search}
      />
    }
    if @found.is_empty() { <p class="muted">"No system to tick."</p> }
    for kind in Kind.all if @found.any(system => system.details.kind == kind) key kind {
      <fieldset>
        <legend>{kind.label}</legend>
        for system in @found if system.details.kind == kind {
          <Tick
            system={system}
            is_ticked={ticked.has(system.id)}
            cause={cause_of(systems, outage, system.id)}
            on.change={ticks.set(system.id, value)}
          />
        }
      </fieldset>
    }
  </div>
}

// The name of the ticked system that has taken this one down, if it wasn't ticked itself.
fn cause_of(systems: [System], outage: Outage, id: Str) -> Text? {
  root = try outage.chain(id).last()
  if root == id { none } else { lookup.system_name(systems, root) }
}

view Tick(system: System, is_ticked: Bool, cause: Text?, on.change: Bool) {
  <label
    class="tick"
    class.ticked={is_ticked}
    class.knocked-out={cause is not none}
    data-tip={if not system.details.note.is_blank() { system.details.note }}
  >
    <input
      type="checkbox"
      aria-label={system.details.name}
      aria-description={cause.map(name => "Down with {name}")}
      checked={is_ticked}
      on.change={on.change(checked)}
    />
    <div class="name">
      <span>{system.details.name}</span>
      if system.is_example { <small class="example">"Example"</small> }
    </div>
    <div class="state">
      if is_ticked { <small>"Down"</small> }
      if cause is some(name) { <small data-tip="Down with {name}">"Also down"</small> }
    </div>
  </label>
}
