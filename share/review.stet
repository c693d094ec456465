// Finds the tasks that a single failure would leave with no workaround.
import ./advice { is_possible, is_ruled_out }
import ./model { System, Task, Workaround }
import ./outage { Outage, is_down, one_tick_is_to_blame }

// `weak_points` has the id of each system whose failure alone would defeat all of the task's
// workarounds. It's empty if the task survives any single failure.
pub data Finding { task: Task, weak_points: List<Text> }

pub spec fn is_weak_point(systems: [System], id: Text, workarounds: [Workaround]) -> Bool {
  (any system in systems { system.id == id })
    and every workaround in workarounds { is_ruled_out(systems, [id], workaround) }
}

pub fn review(systems: [System], tasks: [Task]) -> List<Finding> {
  // No task is left out, no weak point is missed, and there are no false alarms.
  claim result.map(finding => finding.task) == tasks
  claim every finding in result {
    every id: Text {
      finding.weak_points.has(id) == is_weak_point(systems, id, finding.task.details.workarounds)
    }
  }

  failures = single_failures(systems)
  tasks.map(task => Finding { task, weak_points: weak_points(failures, task.details.workarounds) })
}

// What goes down if one system fails.
pub data Failure { system_id: Text, outage: Outage }

pub fn single_failures(systems: [System]) -> List<Failure> {
  claim result.map(failure => failure.system_id) == systems.map(system => system.id)
  claim every failure in result {
    every id: Text {
      failure.outage.has(id) == is_down(systems, [failure.system_id], id)
    }
  }

  systems.map(system => Failure { system_id: system.id, outage: Outage(systems, [system.id]) })
}

pub fn weak_points(failures: [Failure], workarounds: [Workaround]) -> List<Text> {
  claim every id: Text {
    result.has(id) == (any failure in failures {
      failure.system_id == id and every it in workarounds { not is_possible(failure.outage, it) }
    })
  }

  failures
    .filter(failure => not workarounds.any(it => is_possible(failure.outage, it)))
    .map(failure => failure.system_id)
}

// The editor's live review and the paper copy put those two together themselves. This holds for any
// workarounds, including those of a task that's only half written.
pub proof fn weak_points_are_exact(systems: [System], workarounds: [Workaround], id: Text) {
  claim weak_points(single_failures(systems), workarounds).has(id)
    == is_weak_point(systems, id, workarounds)
}

// The paper copy lists each workaround's own weak points, which are worked out one failure at a
// time. Yet however many systems are down at once, someone who skips a workaround just when one of
// them is on its list does what the screen would have told them to.
pub proof fn paper_agrees_with_the_screen(
  systems: [System],
  ticked: [Text],
  workaround: Workaround,
) {
  require every id in ticked {
    any system in systems { system.id == id }
  }

  claim if weak_points(single_failures(systems), [workaround]) returns listed {
    (any id in ticked { listed.has(id) }) == is_ruled_out(systems, ticked, workaround)
  }

  prove every need in workaround.needs {
    is_down(systems, ticked, need) == (any id in ticked { is_down(systems, [id], need) })
  } by {
    one_tick_is_to_blame(systems, ticked, need)
  }
}
