// Places systems on a grid, with each to the right of those that it relies on.
import ../../share/model { System }
import ../../share/outage { Outage }

pub data Place { system: System, column: Int, row: Int }

// Each system hangs from one in the column before it, and those branches are laid out from the top
// down. Links to systems that aren't given are ignored.
pub fn lay_out(systems: [System]) -> List<Place> {
  columns = columns_of(systems)
  parents = Map.of(systems, system => (system.id, parent_of(system, columns)))
  var places = List<Place>(), row = 0
  var waiting = systems.filter(system => parents[system.id] is none).reversed()
  while waiting.pop() is some(system) {
    children = systems.filter(other => parents[other.id] == system.id)
    places.push(Place { system, column: columns[system.id], row })
    if children.is_empty() { row += 1 }
    waiting.append(children.reversed())
  }

  places
}

fn parent_of(system: System, columns: Map<Text, Int>) -> Text? {
  system.details.relies_on.first_where(id => columns.get(id) == columns[system.id] - 1)
}

fn columns_of(systems: [System]) -> Map<Text, Int> {
  var columns = Map<Text, Int>(), column = 0
  while columns.size < systems.size {
    left = systems.filter(system => not columns.has(system.id))
    for system in next_column(left) { columns[system.id] = column }
    column += 1
  }

  columns
}

// The systems that rely on none of those that are left. If they all do, some form a circle, which
// is broken at the one that takes down the most.
fn next_column(left: [System]) -> List<System> {
  ids = Set.of(left.map(system => system.id))
  ready = left.filter(system => not system.details.relies_on.any(id => ids.has(id)))
  if not ready.is_empty() { return ready }

  [left.max_by(system => reach_of(left, system.id)) else panic("some system is left")]
}

fn reach_of(systems: [System], id: Text) -> Int {
  outage = Outage(systems, [id])
  systems.count(system => outage.has(system.id))
}
