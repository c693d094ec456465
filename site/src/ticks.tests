import ../../share/model { SystemDetails }

test "ticks that an earlier release stored still count, and keep their age" {
  systems = ["fax", "lifts"].map(id => {
    System { id, details: SystemDetails { name: "A system", kind: :operations } }
  })

  var ticks = json.decode<Ticks>(`{"system_ids":["fax"],"since":"1970-01-01T01:00:00Z"}`)
  ticks.set("lifts", true, Moment.epoch() + 5h)
  expect ticks.among(systems) == ["fax", "lifts"]
  expect ticks.first_ticked(systems) == Moment.epoch() + 1h
  ticks.set("fax", false, Moment.epoch() + 6h)
  expect ticks.first_ticked(systems) == Moment.epoch() + 5h
}
