import ../../share/outage { Small, linked_systems, system }

fn placed(systems: [System]) -> List<Text> {
  lay_out(systems).map(place => "{place.system.id} {place.column},{place.row}")
}

test "each system is to the right of all that it relies on" {
  systems = [
    system("email", ["power", "network"]),
    system("lifts", ["power"]),
    system("network", ["power"]),
    system("power", ["not given"]),
    system("radios"),
  ]

  expect placed(systems) == ["power 0,0", "lifts 1,0", "network 1,1", "email 2,1", "radios 0,2"]
  expect placed([]).is_empty()
}

test "every system gets one place of its own, even in a circle" (links: List<(Small, Small)>) {
  systems = linked_systems(links)
  places = lay_out(systems)
  expect places.map(place => place.system.id).sorted() == systems.map(it => it.id)
  expect Set.of(places.map(place => (place.column, place.row))).size == 8
}
