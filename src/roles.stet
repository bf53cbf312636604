// Each account has one role, which is saved as its rank (`user.role`). An export that takes `Staff`
// in place of `User` refuses anyone but a historian.

pub type Role = member | historian

// The gap is for later roles, since a saved rank can't change its meaning.
pub table Role.rank(self) -> Int {
  :member    => 0
  :historian => 5
}

pub fn is_historian(rank: Int) -> Bool { rank >= Role.historian.rank() }

pub fn with_rank(rank: Int) -> Role {
  if is_historian(rank) { :historian } else { :member }
}
