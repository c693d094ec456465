// Works out everything that is down, given the systems that a reader has ticked.
import ./model { System }

// This says what "down" means, and is never run. A system is down if it's ticked, or if a chain of
// systems, each relying on the next, leads from it to one that is.
pub spec fn is_down(systems: [System], ticked: [Text], id: Text) -> Bool {
  any links: Int { is_down_within(systems, ticked, id, links) }
}

pub spec fn is_down_within(systems: [System], ticked: [Text], id: Text, links: Int) -> Bool {
  decreases max(links, 0)

  ticked.has(id)
    or (links > 0 and any system in systems {
      system.id == id and any other in system.details.relies_on {
        is_down_within(systems, ticked, other, links - 1)
      }
    })
}

// Each system that is down, with the one that took it down, or none if it was ticked.
pub type Outage { causes: Map<Text, Text?> }

// The failure spreads one link in each round, so systems may rely on each other in a circle.
pub fn Outage.new(systems: [System], ticked: [Text]) -> Outage {
  claim every id: Text { result.has(id) == is_down(systems, ticked, id) }
  claim terminates

  var causes = Map<Text, Text?>(), links = 0
  for at, id in ticked {
    invariant every other: Text { causes.has(other) == ticked[..at].has(other) }

    causes[id] = none
  }

  loop {
    decreases count_up(systems, causes)
    invariant links >= 0
    invariant every id: Text { causes.has(id) == is_down_within(systems, ticked, id, links) }

    proof longer_chains_reach_more(systems, ticked, links)
    if not spread(systems, edit causes) { break }
    links += 1
  }

  prove every id: Text {
    every more: Int {
      causes.has(id) or not is_down_within(systems, ticked, id, more)
    }
  } by {
    nothing_escapes(systems, ticked, causes, more)
  }

  Outage { causes }
}

// Adds the systems that rely directly on one that's already down. Returns whether there were any.
fn spread(systems: [System], edit causes: Map<Text, Text?>) -> Bool {
  claim every id: Text {
    causes.has(id) == ((old causes).has(id) or is_hit(systems, old causes, id))
  }

  claim if not result { identical(causes, old causes) }
  claim if result { count_up(systems, causes) < count_up(systems, old causes) }

  already_down = copy causes
  for at, system in systems {
    invariant every id: Text {
      causes.has(id) == (already_down.has(id) or is_hit(systems[..at], already_down, id))
    }

    invariant causes.size > already_down.size or identical(causes, already_down)
    invariant identical(causes, already_down)
      or any it in systems { causes.has(it.id) and not already_down.has(it.id) }

    if causes.has(system.id) { continue }
    cause = system.details.relies_on.first_where(other => already_down.has(other)) else continue
    causes[system.id] = some(cause)
  }

  proof fewer_are_up(systems, already_down, causes)
  causes.size > already_down.size
}

pub fn Outage.has(self, id: Str) -> Bool { @causes.has(id) }

// Says why a system is down. The chain starts with it, and ends with the nearest ticked system.
// It's empty if the system is up.
pub fn Outage.chain(self, id: Str) -> List<Text> {
  var chain = List<Text>(), next: Text? = if @has(id) { Text(id) } else { none }
  while next is some(link) {
    chain.push(link)
    next = @causes.get(link) else none
  }

  chain
}

// ## For the proof

spec fn is_hit(systems: [System], down: Map<Text, Text?>, id: Text) -> Bool {
  any system in systems {
    system.id == id and any other in system.details.relies_on { down.has(other) }
  }
}

spec fn count_up(systems: [System], down: Map<Text, Text?>) -> Int {
  systems.count(system => not down.has(system.id))
}

// Each round takes down another system, so the rounds come to an end.
proof fn fewer_are_up(systems: [System], before: Map<Text, Text?>, after: Map<Text, Text?>) {
  require every id: Text {
    if before.has(id) { after.has(id) }
  }

  claim count_up(systems, after) <= count_up(systems, before)
  claim if any it in systems { after.has(it.id) and not before.has(it.id) } {
    count_up(systems, after) < count_up(systems, before)
  }

  if systems.size > 0 { fewer_are_up(systems[1..], before, after) }
}

// Once a round has added nothing, no chain of any length leads to a system that was missed.
proof fn nothing_escapes(systems: [System], ticked: [Text], down: Map<Text, Text?>, links: Int) {
  require every id in ticked { down.has(id) }
  require every id: Text {
    if is_hit(systems, down, id) { down.has(id) }
  }

  claim every id: Text {
    if is_down_within(systems, ticked, id, links) { down.has(id) }
  }

  if links > 0 { nothing_escapes(systems, ticked, down, links - 1) }
}

proof fn longer_chains_reach_more(systems: [System], ticked: [Text], links: Int) {
  claim every id: Text {
    if is_down_within(systems, ticked, id, links) { is_down_within(systems, ticked, id, links + 1) }
  }

  if links > 0 { longer_chains_reach_more(systems, ticked, links - 1) }
}

// Failures don't combine. Whatever several ticks take down, one of them would by itself.
pub proof fn one_tick_is_to_blame(systems: [System], ticked: [Text], id: Text) {
  claim is_down(systems, ticked, id) == (any tick in ticked { is_down(systems, [tick], id) })

  prove every links: Int {
    is_down_within(systems, ticked, id, links)
      == (any tick in ticked { is_down_within(systems, [tick], id, links) })
  } by {
    chains_end_at_one_tick(systems, ticked, links)
  }
}

proof fn chains_end_at_one_tick(systems: [System], ticked: [Text], links: Int) {
  claim every id: Text {
    is_down_within(systems, ticked, id, links)
      == (any tick in ticked { is_down_within(systems, [tick], id, links) })
  }

  if links > 0 { chains_end_at_one_tick(systems, ticked, links - 1) }
}
