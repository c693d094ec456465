import ./model { TaskDetails, WorkaroundId, Workarounds }
import ./outage { system }

// A task with a workaround for each list of needs. Their ids count from 0.
pub fn task(id: Str, needs: [List<Text>]) -> Task {
  listed = List.filled_by(needs.size, at => {
    Workaround { id: WorkaroundId.of("{at}") else never, title: "A workaround", needs: needs[at] }
  })

  details = TaskDetails { title: "A task", workarounds: Workarounds.of(listed) else never }
  Task { id, department_id: "wards", details, checked: none }
}

fn offered(ticked: [Text]) -> Text? {
  systems = [system("pagers", ["phones"]), system("phones"), system("radios"), system("lifts")]
  porter = task("porter", [["pagers"], ["radios", "lifts"], ["phones"]])
  advise(systems, ticked, [porter])[0].offered.map(it => Text(it.id))
}

test "the first workaround that's still possible is offered" {
  expect offered([]) == "0"
  expect offered(["radios"]) == "0"
  expect offered(["pagers"]) == "1"
  expect offered(["phones"]) == "1"
  expect offered(["pagers", "lifts"]) == "2"
  expect offered(["phones", "radios"]) is none
}

test "a workaround that needs nothing survives everything" {
  systems = [system("power"), system("phones", ["power"])]
  advice = advise(systems, ["power", "phones"], [task("porter", [["phones"], []])])[0]
  expect advice.skipped == 1 and advice.offered?.id == "1"
}
