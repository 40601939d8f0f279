// Each account has one role, which is saved as its rank (`user.role`). An export that takes `Staff`
// in place of `User` refuses anyone whose rank is below a dispatcher's.

pub type Role = rider | office | dispatcher | admin

// The gaps are for later roles, since a saved rank can't change its meaning.
pub table Role.rank(self) -> Int {
  :rider      => 0
  :office     => 1
  :dispatcher => 3
  :admin      => 5
}

// Every claim about who may do what goes by these ranks, and would hold if they were in the wrong
// order. A new account has rank 0, so that has to be the role that sees least.
claim 0 == Role.rider.rank()
  and Role.rider.rank() < Role.office.rank() < Role.dispatcher.rank() < Role.admin.rank()

pub fn with_rank(rank: Int) -> Role {
  Role.all.filter(role => role.rank() <= rank).max_by(role => role.rank()) else :rider
}
