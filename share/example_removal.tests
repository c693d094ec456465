import ./model { Check, TaskDetails, Workaround }
import ./outage { Outage, Small, linked_systems, system }

fn example_system(id: Str, relies_on: List<Text> = []) -> System {
  System { ..system(id, relies_on), is_example: true }
}

// Its needs are its second workaround's, so a search of just the first would miss them.
fn example_task(id: Text, department_id: Text, needs: List<Text>) -> Task {
  first = Workaround { id: "1", title: "Walk" }
  second = Workaround { id: "2", title: "Call", needs }
  details = TaskDetails { title: "A task", workarounds: [first, second] }
  Task { id, department_id, details, checked: none }
}

fn made_ours(task: Task) -> Task {
  Task { ..task, checked: Check { name: "Eve", at: Moment.epoch() } }
}

fn sample() -> Binder {
  systems = [
    example_system("power"),
    example_system("phones", ["power"]),
    example_system("pagers", ["phones"]),
    example_system("radio"),
  ]

  tasks = [example_task("page", "wards", ["pagers"]), example_task("call", "labs", ["radio"])]
  Binder { systems, departments: [], tasks }
}

test "an untouched example all goes, and a binder with no labels loses nothing" {
  expect has_example(sample())
  expect Removal(sample(), ["wards", "labs"])
    == Removal { task_ids: ["page", "call"], system_ids: ["power", "phones", "pagers", "radio"] }

  systems = sample().systems.map(it => System { ..it, is_example: false })
  ours = Binder { systems, departments: [], tasks: sample().tasks.map(it => made_ours(it)) }
  expect Removal(ours, ["wards", "labs"]) == Removal { task_ids: [], system_ids: [] }
  expect not has_example(ours)
  expect has_example(Binder { ..ours, systems: sample().systems })
  expect has_example(Binder { ..ours, tasks: sample().tasks })
}

test "a task that stays keeps every system that it needs, however indirectly" {
  only_radio = Removal { task_ids: ["call"], system_ids: ["radio"] }
  expect Removal(sample(), ["labs"]) == only_radio

  var contents = sample()
  contents.tasks[0] = made_ours(contents.tasks[0])
  expect Removal(contents, ["wards", "labs"]) == only_radio
}

test "a system of ours keeps those that it relies on, and not those that rely on it" {
  var contents = sample()
  contents.systems[1].is_example = false
  expect Removal(contents, ["wards", "labs"]).system_ids == ["pagers", "radio"]
}

test "an example system goes exactly if its failure would touch nothing that has to stay" (
  links: List<(Small, Small)>,
  ours: Small?,
  needed: Small?,
) {
  systems = linked_systems(links).map(it => System { ..it, is_example: it.id != "{ours else -1}" })
  tasks = [made_ours(example_task("page", "wards", if needed is some(n) { ["{n}"] } else { [] }))]
  harmless = systems.map(it => it.id).filter(id => {
    outage = Outage(systems, [id])
    not outage.has("{ours else -1}") and not outage.has("{needed else -1}")
  })

  expect Removal(Binder { systems, departments: [], tasks }, ["wards"]).system_ids == harmless
}

test "a removal is within another unless it has a task or a system that the other lacks" {
  asked = Removal { task_ids: ["page"], system_ids: ["power", "radio"] }
  expect asked.is_within(asked) and Removal { task_ids: [], system_ids: ["radio"] }.is_within(asked)
  expect not Removal { ..asked, task_ids: ["call"] }.is_within(asked)
  expect not Removal { ..asked, system_ids: ["phones"] }.is_within(asked)
}
