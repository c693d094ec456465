// Reading the binder. The page fetches all of it at once, so that it goes on working when the
// network is one of the things that have failed.
import server/backend { User }
import ../share/model { System }
import ./state { State }

pub data Binder { systems: List<System> }

// Everyone who is signed in gets the same answer.
export query contents(_user: User, db: State) -> Binder {
  systems = db.systems.all().map(row => System { id: row.key(), details: row.value().details })
  Binder { systems: systems.sorted_by(system => system.details.name.lower_ascii()) }
}
