import ./model { SystemDetails }

pub fn system(id: Str, relies_on: List<Text> = []) -> System {
  System { id, details: SystemDetails { name: "A system", kind: :clinical, relies_on } }
}

// Each system is listed before the one that it relies on, so a single pass would miss some.
fn hospital() -> List<System> {
  [
    system("pager", ["phones"]),
    system("phones", ["network"]),
    system("network", ["power"]),
    system("lifts", ["power"]),
    system("power"),
    system("radio"),
  ]
}

fn down(systems: [System], ticked: [Text]) -> List<Text> {
  outage = Outage(systems, ticked)
  systems.map(it => it.id).filter(id => outage.has(id))
}

test "a failure spreads to all that rely on it, and never the other way" {
  expect down(hospital(), []).is_empty()
  expect down(hospital(), ["network"]) == ["pager", "phones", "network"]
  expect down(hospital(), ["power"]) == ["pager", "phones", "network", "lifts", "power"]
  expect down(hospital(), ["radio", "pager", "radio"]) == ["pager", "radio"]
}

test "systems that rely on each other go down together, and not by themselves" {
  circle = [system("dns", ["login"]), system("login", ["dns"]), system("radio")]
  expect down(circle, [each("dns", "login")]) == ["dns", "login"]
  expect down(circle, ["radio"]) == ["radio"]
  expect Outage(circle, ["dns"]).chain("login") == ["login", "dns"]
}

test "a tick for a system that has since been removed takes nothing down" {
  expect down(hospital(), ["fax"]).is_empty()
}

test "a chain leads to the nearest ticked system" {
  expect Outage(hospital(), ["power"]).chain("pager") == ["pager", "phones", "network", "power"]
  expect Outage(hospital(), ["power", "phones"]).chain("pager") == ["pager", "phones"]
  expect Outage(hospital(), ["power"]).chain("radio").is_empty()
}

pub type Small = Int where 0 <= it <= 7

// Eight systems, named by number. In each link, the first relies on the second.
pub fn linked_systems(links: [(Small, Small)]) -> List<System> {
  List.filled_by(8, n => system("{n}", links.filter(link => link.0 == n).map(link => "{link.1}")))
}

test "every link of a chain is a recorded one" (links: List<(Small, Small)>, ticks: List<Small>) {
  systems = linked_systems(links)
  ticked: List<Text> = ticks.map(n => "{n}")
  for id in down(systems, ticked) {
    chain = Outage(systems, ticked).chain(id)
    expect chain[0] == id and ticked.has(chain[chain.size - 1])
    for i in 1..chain.size {
      expect links.any(link => "{link.0}" == chain[i - 1] and "{link.1}" == chain[i])
    }
  }
}
