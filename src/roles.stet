// Each account has one role, which is saved as its rank (`user.role`).

// The screens call these Employee, Organizer and Admin. "Staff" is Stet's word, so in a name it
// always means an organizer or an admin, and an export that takes `Staff` refuses anyone else.
pub type Role = member | staff | admin

// Ranks are saved, so these numbers can't change.
pub table Role.rank(self) -> Int {
  :member => 0
  :staff  => 1
  :admin  => 5
}

pub fn with_rank(rank: Int) -> Role {
  Role.all.filter(role => role.rank() <= rank).max_by(role => role.rank()) else :member
}
