// Chooses what a reader is told to do about each task. This runs in their browser, so their ticks
// are never sent anywhere.
import ./model { System, Task, Workaround }
import ./outage { Outage, is_down, is_down_within }

// The task's first `skipped` workarounds are ruled out, and the next one is offered, if there is
// one.
pub data Advice { task: Task, skipped: Size, offered: Workaround? }

pub spec fn is_ruled_out(systems: [System], ticked: [Text], workaround: Workaround) -> Bool {
  any need in workaround.needs { is_down(systems, ticked, need) }
}

pub fn advise(systems: [System], ticked: [Text], tasks: [Task]) -> List<Advice> {
  // No task is left out.
  claim result.map(advice => advice.task) == tasks

  // What's offered is the task's first workaround that isn't ruled out. It's none only if all are.
  claim every advice in result {
    workarounds = advice.task.details.workarounds
    advice.skipped <= workarounds.size
      and advice.offered == workarounds.get(advice.skipped)
      and (every at in 0..advice.skipped { is_ruled_out(systems, ticked, workarounds[at]) })
      and (advice.offered is not some(offered) or not is_ruled_out(systems, ticked, offered))
  }

  outage = Outage(systems, ticked)
  tasks.map(task => advice_for(outage, task))
}

fn advice_for(outage: Outage, task: Task) -> Advice {
  workarounds = task.details.workarounds
  skipped = workarounds.find_where(it => is_possible(outage, it)) else workarounds.size
  Advice { task, skipped, offered: workarounds.get(skipped) }
}

pub fn is_possible(outage: Outage, workaround: Workaround) -> Bool {
  claim result == (every need in workaround.needs { not outage.has(need) })

  not workaround.needs.any(need => outage.has(need))
}

// A task's own screen asks this of each workaround, and doesn't go through `advise`.
pub proof fn possible_unless_ruled_out(systems: [System], ticked: [Text], workaround: Workaround) {
  claim is_possible(Outage(systems, ticked), workaround)
    == (not is_ruled_out(systems, ticked, workaround))
}

// The harm that must never happen, stated without `is_down`. Take any path that starts at a system
// which an offered workaround needs, and goes on through systems that are relied on. It never
// arrives at a ticked one.
pub proof fn nobody_is_sent_to_a_dead_system(
  systems: [System],
  ticked: [Text],
  tasks: [Task],
  path: [Text],
) {
  require path.size > 0 and is_path(systems, path) and ticked.has(path[path.size - 1])
  claim every advice in advise(systems, ticked, tasks) {
    if advice.offered is some(offered) { not offered.needs.has(path[0]) }
  }

  path_carries_failure(systems, ticked, path)
}

spec fn is_path(systems: [System], path: [Text]) -> Bool {
  every at in 1..path.size {
    any system in systems {
      system.id == path[at - 1] and system.details.relies_on.has(path[at])
    }
  }
}

proof fn path_carries_failure(systems: [System], ticked: [Text], path: [Text]) {
  require path.size > 0 and is_path(systems, path) and ticked.has(path[path.size - 1])
  claim is_down_within(systems, ticked, path[0], path.size - 1)

  if path.size > 1 { path_carries_failure(systems, ticked, path[1..]) }
}
