// What this reader has ticked as down. It's kept in their browser, under their own account, and is
// erased when they sign out. The server never hears of it, so it can't reach anyone else's screen.
import json { Json }
import storage
import ../../share/model { System }

data Ticks {
  system_ids: List<Text> = [],
  ticked_at: Map<Text, Moment> = Map(),  // by system id
  since: Moment? = none,  // An earlier release kept only this one time, for all of its ticks.
}

Ticks is Json

// This leaves out a tick on any system that has since been removed from the binder.
fn Ticks.among(self, systems: [System]) -> List<Text> {
  // One tick that was dropped here would have the page offer a dead workaround.
  claim every id: Text {
    result.has(id) == (@system_ids.has(id) and any system in systems { system.id == id })
  }

  systems.map(system => system.id).filter(id => @system_ids.has(id))
}

fn Ticks.first_ticked(self, systems: [System]) -> Moment? {
  @among(systems).filter_map(id => @ticked_at.get(id) else @since).min()
}

fn Ticks.set(edit self, system_id: Text, is_down: Bool, now: Moment) {
  claim @system_ids.has(system_id) == is_down
  claim every other: Text {
    other == system_id or @system_ids.has(other) == (old @system_ids).has(other)
  }

  @system_ids.retain(id => id != system_id)
  @ticked_at.retain((id, _) => id != system_id)
  if is_down {
    @system_ids.push(copy system_id)
    @ticked_at[system_id] = now
  }
}

live stored = storage.slot("ticks", Ticks {})

// The ids of the ticked systems.
pub fn among(systems: [System]) -> List<Text> { @stored.value.among(systems) }

// When the oldest of those ticks was made.
pub fn first_ticked(systems: [System]) -> Moment? { @stored.value.first_ticked(systems) }

pub fn set(system_id: Text, is_down: Bool) {
  claim never uses network

  now = Clock.now()
  @stored.change(ticks => ticks.set(system_id, is_down, now))
}

pub fn clear() {
  claim never uses network

  @stored.set(Ticks {})
}
