// Each account has one role, which is saved as its rank (`user.role`). An export that takes `Staff`
// in place of `User` refuses anyone whose rank is below an editor's.
import calls

pub type Role = designer | editor | admin

// The gap is for roles that you add later, since a saved rank can't change its meaning.
pub table Role.rank(self) -> Int {
  :designer => 0
  :editor   => 1
  :admin    => 5
}

// The claims about editors go by rank. Someone who joins has rank 0, and mustn't count as one.
claim Role.designer.rank() == 0 and 0 < Role.editor.rank() < Role.admin.rank()

pub fn with_rank(rank: Int) -> Role {
  Role.all.filter(role => role.rank() <= rank).max_by(role => role.rank()) else :designer
}

pub fn check_at_least(rank: Int, least: Role) {
  if rank < least.rank() { fail calls.forbidden("You aren't allowed to do that.") }
}
