// What this reader has ticked as down. It's kept in their browser, under their own account, and is
// erased when they sign out. The server never hears of it, so it can't reach anyone else's screen.
import json { Json }
import storage
import ../../share/model { System }

data Ticks { system_ids: List<Text> = [], since: Moment? = none }

Ticks is Json

live stored = storage.slot("ticks", Ticks {})

// When the first of these ticks was made.
pub live since = @stored.value.since

// The ids of the ticked systems. This leaves out any that has since been removed from the binder.
pub fn among(systems: [System]) -> List<Text> {
  systems.map(system => system.id).filter(id => @stored.value.system_ids.has(id))
}

pub fn set(system_id: Text, is_down: Bool) {
  now = Clock.now()
  @stored.change(ticks => {
    if ticks.system_ids.is_empty() { ticks.since = now }
    ticks.system_ids.retain(id => id != system_id)
    if is_down { ticks.system_ids.push(copy system_id) }
  })
}

pub fn clear() { @stored.set(Ticks {}) }
