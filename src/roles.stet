// Each account has one role, which is saved as its rank (`user.role`). Being an editor isn't a
// role, since someone in any role can edit for any number of departments.

pub type Role = reader | technician | admin

// The gap is for roles that are added later, since a saved rank can't change its meaning.
pub table Role.rank(self) -> Int {
  :reader     => 0
  :technician => 1
  :admin      => 5
}

pub fn with_rank(rank: Int) -> Role {
  Role.all.filter(role => role.rank() <= rank).max_by(role => role.rank()) else :reader
}
