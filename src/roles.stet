// Each account has one role, which is saved as its rank (`user.role`). An export that takes `Staff`
// in place of `User` refuses everyone but the photographer.
import server/members { Member }

pub type Role = client | photographer

// The gap is for roles that are added later, since a saved rank can't change its meaning.
pub table Role.rank(self) -> Int {
  :client       => 0
  :photographer => 5
}

// Whoever joins gets rank 0. Without this, a slip in the table would make each of them the
// photographer, and leave true every claim about what only she may do.
claim Role.client.rank() == 0 and Role.photographer.rank() > 0

pub fn with_rank(rank: Int) -> Role {
  if rank >= Role.photographer.rank() { :photographer } else { :client }
}

// This is true of the first photographer, and of each agent. It stays true while they're disabled.
pub fn has_accepted_her_role(member: Member) -> Bool {
  with_rank(member.role) is :photographer and not member.invited
}

pub fn can_act_as_photographer(member: Member) -> Bool {
  has_accepted_her_role(member) and not member.disabled
}
