// Each account has one role, which is saved as its rank (`user.role`). An export that takes `Staff`
// in place of `User` refuses anyone whose rank is below a dispatcher's.

pub type Role = rider | office | dispatcher | admin

// The gaps are for later roles, since a saved rank can't change its meaning.
pub table Role.rank(self) -> Int {
  :rider      => 0
  :office     => 1
  :dispatcher => 3
  :admin      => 5
}

pub fn with_rank(rank: Int) -> Role {
  Role.all.filter(role => role.rank() <= rank).max_by(role => role.rank()) else :rider
}
