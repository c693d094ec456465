import ../../share/advice { task }
import ../../share/model { Check }

test "a task is due once its check is over a year old" {
  at = Moment.epoch() + 24h * 20_000
  checked = Task { ..task("order", [[]]), checked: Check { name: "Eve", at } }
  expect freshness_of(checked, at + 24h * 365) is :current
  expect freshness_of(checked, at + 24h * 366) is :due
  expect freshness_of(checked, at - 1h) is :current  // The reader's clock may be behind.
  expect freshness_of(task("order", [[]]), at) is :example
}
