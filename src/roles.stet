// Each account has one role, which is saved as its rank (`user.role`). An export that takes `Staff`
// in place of `User` refuses anyone who isn't an underwriter.
import calls

// A lead is an underwriter who also gives out roles.
pub type Role = agent | underwriter | lead

// The gap is for roles that are added later, since a saved rank can't change its meaning.
pub table Role.rank(self) -> Int {
  :agent       => 0
  :underwriter => 1
  :lead        => 5
}

pub fn with_rank(rank: Int) -> Role {
  Role.all.filter(role => role.rank() <= rank).max_by(role => role.rank()) else :agent
}

pub fn check_is_lead(rank: Int) {
  if rank < Role.lead.rank() {
    fail calls.forbidden("Only a lead underwriter can give out roles.")
  }
}
