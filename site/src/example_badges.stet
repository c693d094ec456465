// Labels that say that something was made up for the example. The tick list and the map draw
// smaller ones of their own.

pub view TaskExampleBadge(is_example: Bool) {
  if is_example {
    <span class="badge" data-tip="This is made up, and no editor has confirmed it.">"Example"</span>
  }
}

// This follows a system's name. What the system relies on is made up too.
pub view SystemExampleBadge(is_example: Bool) {
  if is_example { " " <span class="badge example">"Example"</span> }
}
