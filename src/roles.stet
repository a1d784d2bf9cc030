// Each account has one role, which is saved as its rank (`user.role`). An export that takes `Staff`
// in place of `User` refuses anyone whose rank is below a planner's.
import calls

pub type Role = head | planner | admin

// These ranks are saved, so none can change its meaning.
pub table Role.rank(self) -> Int {
  :head    => 0
  :planner => 1
  :admin   => 5
}

pub fn is_planner(rank: Int) -> Bool {
  // Every rule about planners calls this, so they would all share a mistake in it.
  claim if rank == Role.head.rank() { not result }
  claim if rank == Role.planner.rank() or rank == Role.admin.rank() { result }

  rank >= Role.planner.rank()
}

pub fn with_rank(rank: Int) -> Role {
  Role.all.filter(role => role.rank() <= rank).max_by(role => role.rank()) else :head
}

pub fn check_at_least(rank: Int, least: Role) {
  if rank < least.rank() { fail calls.forbidden("You aren't allowed to do that.") }
}
