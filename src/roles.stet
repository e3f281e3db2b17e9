// Each account has one role, which is saved as its rank (`user.role`). An export that takes `Staff`
// in place of `User` refuses anyone below a guide.
import calls

pub table Role | label: Str {
  diver        | "Diver"
  guide        | "Guide"
  head_guide   | "Head guide"
}

// The gap leaves room for another role, since a saved rank can't change its meaning.
pub table Role.rank(self) -> Int {
  :diver      => 0
  :guide      => 1
  :head_guide => 5
}

// The rules and the mutations both go by these ranks, so they'd agree on a wrong one.
claim Role.diver.rank() < Role.guide.rank() < Role.head_guide.rank()

pub fn with_rank(rank: Int) -> Role {
  Role.all.filter(role => role.rank() <= rank).max_by(role => role.rank()) else :diver
}

pub fn check_at_least(rank: Int, least: Role) {
  if rank < least.rank() { fail calls.forbidden("You aren't allowed to do that.") }
}
