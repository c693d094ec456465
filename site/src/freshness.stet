// Whether a task has been checked lately. Phone numbers and habits change, so it's due once a year.
import ../../share/model { Task }

pub table Freshness | label: Str        | tone: Literal {
  current           | "Up to date"      | "success"
  due               | "Due for a check" | "warning"
  example           | "Example"         | "muted"
}

const year = 24h * 365

pub fn freshness_of(task: Task, now: Moment) -> Freshness {
  check = task.checked else return :example
  if now - check.at > year { :due } else { :current }
}
