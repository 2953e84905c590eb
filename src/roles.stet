// Each account has one role, which is saved as its rank (`user.role`). Land agents and supervisors
// are the staff, and an export that takes `Staff` in place of `User` refuses a landowner.

pub type Role = landowner | agent | supervisor

// The gap is for roles that are added later, since a saved rank can't change its meaning.
pub table Role.rank(self) -> Int {
  :landowner  => 0
  :agent      => 1
  :supervisor => 5
}

pub table Role.title(self) -> Str {
  :landowner  => "landowner"
  :agent      => "land agent"
  :supervisor => "supervisor"
}

pub fn with_rank(rank: Int) -> Role {
  Role.all.filter(role => role.rank() <= rank).max_by(role => role.rank()) else :landowner
}

pub fn is_staff(rank: Int) -> Bool { rank >= Role.agent.rank() }
pub fn is_supervisor(rank: Int) -> Bool { rank >= Role.supervisor.rank() }

// The rules and the exports both call those two, so only this would notice a mistake in them.
claim every role: Role {
  is_staff(role.rank()) == (role is not :landowner)
    and is_supervisor(role.rank()) == (role is :supervisor)
}
