// Each account has one role, which is saved as its rank (`user.role`). An export that takes `Staff`
// in place of `User` refuses anyone but an admin.

pub type Role = participant | researcher | admin

// Accounts are saved with these numbers, so they can't change. The gap means nothing.
pub table Role.rank(self) -> Int {
  :participant => 0
  :researcher  => 1
  :admin       => 5
}

pub fn with_rank(rank: Int) -> Role {
  Role.all.filter(role => role.rank() <= rank).max_by(role => role.rank()) else :participant
}
