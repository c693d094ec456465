// Finds the tasks that a single failure would leave with no workaround.
import ./advice { is_possible, is_ruled_out }
import ./model { System, Task, Workaround }
import ./outage { Outage }

// `weak_points` has the id of each system whose failure alone would defeat all of the task's
// workarounds. It's empty if the task survives any single failure.
pub data Finding { task: Task, weak_points: List<Text> }

spec fn is_weak_point(systems: [System], id: Text, workarounds: [Workaround]) -> Bool {
  (any system in systems { system.id == id })
    and every workaround in workarounds { is_ruled_out(systems, [id], workaround) }
}

pub fn review(systems: [System], tasks: [Task]) -> List<Finding> {
  // No task is left out, no weak point is missed, and there are no false alarms.
  claim result.map(finding => finding.task) == tasks
  claim every finding in result {
    every id: Text {
      finding.weak_points.has(id) == is_weak_point(systems, id, finding.task.details.workarounds)
    }
  }

  failures = single_failures(systems)
  tasks.map(task => Finding { task, weak_points: weak_points(failures, task.details.workarounds) })
}

// What goes down if one system fails.
pub data Failure { system_id: Text, outage: Outage }

pub fn single_failures(systems: [System]) -> List<Failure> {
  systems.map(system => Failure { system_id: system.id, outage: Outage(systems, [system.id]) })
}

pub fn weak_points(failures: [Failure], workarounds: [Workaround]) -> List<Text> {
  failures
    .filter(failure => not workarounds.any(it => is_possible(failure.outage, it)))
    .map(failure => failure.system_id)
}
