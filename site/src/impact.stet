// What would be lost if one system failed.
import ../../share/model { Binder, System, Task }
import ../../share/outage { Outage }
import ../../share/review { Finding }

pub data Impact { takes_down: List<System>, stops: List<Task> }

pub fn impact_of(systems: [System], findings: [Finding], id: Text) -> Impact {
  outage = Outage(systems, [id])
  Impact {
    takes_down: systems.filter(other => other.id != id and outage.has(other.id)),
    stops: findings.filter(it => it.weak_points.has(id)).map(it => it.task),
  }
}
