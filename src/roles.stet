// Each account has one role, which is saved as its rank (`user.role`). An export that takes `Staff`
// in place of `User` refuses anyone whose rank is below the staff's.

pub type Role = member | staff | admin

// Ranks are saved, so these numbers can't change.
pub table Role.rank(self) -> Int {
  :member => 0
  :staff  => 1
  :admin  => 5
}

pub fn with_rank(rank: Int) -> Role {
  Role.all.filter(role => role.rank() <= rank).max_by(role => role.rank()) else :member
}
