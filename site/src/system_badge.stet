// Says that a system, and what it relies on, were made up for the example.
pub view SystemBadge(is_example: Bool) {
  if is_example { " " <span class="badge example">"Example"</span> }
}
