// Each account has one role, which is saved as its rank (`user.role`).

pub table Role | title: Str {
  resident     | "Resident"
  board_member | "Board member"
  clerk        | "Clerk"
  admin        | "Admin"
}

// The gaps are for later roles, since a saved rank can't change its meaning.
pub table Role.rank(self) -> Int {
  :resident     => 0
  :board_member => 1
  :clerk        => 3
  :admin        => 5
}

// The rules and their claims both go by these ranks, so neither would notice a slip in them.
claim Role.resident.rank() == 0
claim Role.resident.rank() < Role.board_member.rank() < Role.clerk.rank() < Role.admin.rank()

pub fn with_rank(rank: Int) -> Role {
  Role.all.filter(role => role.rank() <= rank).max_by(role => role.rank()) else :resident
}

// An admin can do a clerk's work too.
pub fn is_clerk(rank: Int) -> Bool { rank >= Role.clerk.rank() }
