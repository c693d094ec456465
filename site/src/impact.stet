// What would be lost if one system failed.
import ../../share/model { Binder, System, Task }
import ../../share/outage { Outage }
import ../../share/review { Finding }

pub data Impact { takes_down: List<System>, stops: List<Task> }

pub fn impact_of(systems: [System], findings: [Finding], id: Text) -> Impact {
  outage = Outage(systems, [id])
  Impact {
    takes_down: systems.filter(other => other.id != id and outage.has(other.id)),
    stops: findings.filter(it => it.weak_points.has(id)).map(it => it.task),
  }
}

// Whether the failure of either system would take down the other.
pub fn are_linked(systems: [System], one: Text, other: Text) -> Bool {
  Outage(systems, [one]).has(other) or Outage(systems, [other]).has(one)
}
