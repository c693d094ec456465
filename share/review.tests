import ./advice { advise, task }
import ./outage { Small, linked_systems, system }

fn weak_points_of(needs: [List<Text>]) -> List<Text> {
  systems = [
    system("email", ["network"]),
    system("phones", ["network"]),
    system("network", ["power"]),
    system("power"),
    system("radios"),
  ]

  review(systems, [task("order", needs)])[0].weak_points
}

test "workarounds that look independent can share a weak point" {
  expect weak_points_of([["email"], ["phones"]]) == ["network", "power"]
}

test "a lone workaround is as weak as everything that it needs" {
  expect weak_points_of([["phones", "radios"]]) == ["phones", "network", "power", "radios"]
}

test "one independent workaround is enough, wherever it comes" {
  expect weak_points_of(each([["email"], ["radios"]], [["radios"], ["email"]])).is_empty()
  expect weak_points_of([["email"], []]).is_empty()
}

test "the review names a system just when ticking it would leave a reader with nothing" (
  links: List<(Small, Small)>,
  first: List<Small>,
  second: List<Small>,
) {
  systems = linked_systems(links)
  tasks = [task("order", [first.map(n => "{n}"), second.map(n => "{n}")])]
  fatal = systems.map(it => it.id).filter(id => advise(systems, [id], tasks)[0].offered is none)
  expect review(systems, tasks)[0].weak_points == fatal
}
