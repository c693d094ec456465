// Lists a task's weak points. Each opens to show how it would defeat every workaround.
import ../../share/model { System, Workaround }
import ../../share/outage { Outage }
import ./workaround_parts { RuledOut }

pub view WeakPoints(systems: [System], workarounds: [Workaround], weak_points: [Text]) {
  <div class="weak-points">
    for system in systems if weak_points.has(system.id) {
      <WeakPoint systems={systems} system={system} workarounds={workarounds}/>
    }
  </div>
}

view WeakPoint(systems: [System], system: System, workarounds: [Workaround]) {
  live outage = Outage(systems, [system.id])

  <details>
    <summary>{system.details.name}</summary>
    <ul>
      for workaround in workarounds {
        <RuledOut systems={systems} outage={@outage} workaround={workaround}/>
      }
    </ul>
  </details>
}
