// Who may do what. Everyone who is signed in may read the whole binder, so this is about changes.
// The page is sent the same answers, and so offers only what the server would allow.
import ./roles { Role }

pub fn may_record_systems(rank: Int) -> Bool { rank >= Role.technician.rank() }

// An export that takes `Staff` tests this by itself.
pub fn is_admin(rank: Int) -> Bool { rank >= Role.admin.rank() }
