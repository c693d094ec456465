// Every system.
import ../../src/binder
import ./layout { Shell }

view SystemsScreen() at "/systems" in Shell {
  live contents = await Server.binder.contents()

  <title>"Systems"</title>
  <main class="flow">
    <h1>"Systems"</h1>
    if @contents.systems.is_empty() { <p class="empty">"No systems have been recorded yet."</p> }
    <ul class="list">
      for system in @contents.systems { <li>{system.details.name}</li> }
    </ul>
  </main>
}
