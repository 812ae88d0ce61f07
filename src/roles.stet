// Each account has one role, which is saved as its rank (`user.role`). An export that takes `Staff`
// in place of `User` refuses anyone whose rank is below an engineer's.
import calls

pub type Role = installer | engineer | admin

// The gap is for later roles, since a saved rank can't change its meaning.
pub table Role.rank(self) -> Int {
  :installer => 0
  :engineer  => 1
  :admin     => 5
}

// Every rule about engineers goes by rank, and would say nothing if an installer's were as high.
claim every role: Role {
  (role.rank() >= Role.engineer.rank()) == (role is not :installer)
}

// An admin is an engineer too. The store's rules and the claims have their own test, so that a slip
// here can't change them along with the code.
pub fn is_engineer(rank: Int) -> Bool { rank >= Role.engineer.rank() }

pub fn with_rank(rank: Int) -> Role {
  Role.all.filter(role => role.rank() <= rank).max_by(role => role.rank()) else :installer
}

pub fn check_at_least(rank: Int, least: Role) {
  if rank < least.rank() { fail calls.forbidden("You aren't allowed to do that.") }
}
