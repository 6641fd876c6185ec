// Each account has one role, which is saved as its rank (`user.role`). Judging isn't a role, since
// the chair may or may not read too.

pub type Role = member | chair

// The gap is for roles that are added later, since a saved rank can't change its meaning.
pub table Role.rank(self) -> Int {
  :member => 0
  :chair  => 5
}

pub fn with_rank(rank: Int) -> Role {
  if rank >= Role.chair.rank() { :chair } else { :member }
}
