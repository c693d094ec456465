// What this reader has ticked as down. It's kept in their browser, under their own account, and is
// erased when they sign out. The server never hears of it, so it can't reach anyone else's screen.
import json { Json }
import storage
import ../../share/model { System }

data Ticks { system_ids: List<Text> = [], since: Moment? = none }

Ticks is Json

// This leaves out a tick on any system that has since been removed from the binder.
fn Ticks.among(self, systems: [System]) -> List<Text> {
  // One tick that was dropped here would have the page offer a dead workaround.
  claim every id: Text {
    result.has(id) == (@system_ids.has(id) and any system in systems { system.id == id })
  }

  systems.map(system => system.id).filter(id => @system_ids.has(id))
}

fn Ticks.set(edit self, systems: [System], system_id: Text, is_down: Bool, now: Moment) {
  claim @system_ids.has(system_id) == is_down
  claim every other: Text {
    other == system_id or @system_ids.has(other) == (old @system_ids).has(other)
  }

  if @among(systems).is_empty() { @since = now }
  @system_ids.retain(id => id != system_id)
  if is_down { @system_ids.push(copy system_id) }
}

live stored = storage.slot("ticks", Ticks {})

// When the first of these ticks was made.
pub live since = @stored.value.since

// The ids of the ticked systems.
pub fn among(systems: [System]) -> List<Text> { @stored.value.among(systems) }

pub fn set(systems: [System], system_id: Text, is_down: Bool) {
  claim never uses network

  now = Clock.now()
  @stored.change(ticks => ticks.set(systems, system_id, is_down, now))
}

pub fn clear() {
  claim never uses network

  @stored.set(Ticks {})
}
