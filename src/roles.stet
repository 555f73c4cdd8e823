// Each account has one role, which is saved as its rank (`user.role`). An export that takes `Staff`
// in place of `User` refuses anyone whose rank is below a clerk's.
import calls

pub type Role = judge | clerk | admin

// The gap is for roles that you add later, since a saved rank can't change its meaning.
pub table Role.rank(self) -> Int {
  :judge => 0
  :clerk => 1
  :admin => 5
}

// Everyone joins at rank 0. The rules and claims go by these ranks, so they'd hold even if that
// made everyone a clerk, or every clerk an admin.
claim 0 == Role.judge.rank() < Role.clerk.rank() < Role.admin.rank()

pub fn with_rank(rank: Int) -> Role {
  Role.all.filter(role => role.rank() <= rank).max_by(role => role.rank()) else :judge
}

pub fn check_at_least(rank: Int, least: Role) {
  if rank < least.rank() { fail calls.forbidden("You aren't allowed to do that.") }
}
