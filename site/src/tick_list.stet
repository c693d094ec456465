// The list in which a reader ticks what is down.
import ../../share/model { Kind, System }
import ../../share/outage { Outage }
import ./lookup
import ./ticks

pub view TickList(systems: [System], ticked: [Text], outage: Outage) {
  <div class="tick-list">
    <header>
      <h2>"What's down?"</h2>
      <p>"Only you see your ticks."</p>
    </header>
    for kind in Kind.all if systems.any(system => system.details.kind == kind) key kind {
      <fieldset>
        <legend>{kind.label}</legend>
        for system in systems if system.details.kind == kind {
          <Tick
            system={system}
            is_ticked={ticked.has(system.id)}
            cause={cause_of(systems, outage, system.id)}
          />
        }
      </fieldset>
    }
  </div>
}

// The name of the ticked system that has taken this one down, if it wasn't ticked itself.
fn cause_of(systems: [System], outage: Outage, id: Str) -> Text? {
  root = try outage.chain(id).last()
  if root == id { none } else { lookup.system_name(systems, root) }
}

view Tick(system: System, is_ticked: Bool, cause: Text?) {
  <label
    class="tick"
    class.ticked={is_ticked}
    class.knocked-out={cause is not none}
    title={system.details.note}
  >
    <input
      type="checkbox"
      aria-label={system.details.name}
      aria-description={cause.map(name => "Down with {name}")}
      checked={is_ticked}
      on.change={ticks.set(system.id, checked)}
    />
    <span>{system.details.name}</span>
    if is_ticked { <small>"Down"</small> }
    if cause is some(name) { <small title="Down with {name}">"Also down"</small> }
  </label>
}
