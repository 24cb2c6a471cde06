// Who may see and do what. Queries and mutations get their rows from these functions, and don't
// test the user themselves.
import calls
import server/backend { User }
import ./roles
import ./state { Proposal, State }

pub fn is_clerk(user: User) -> Bool { roles.is_clerk(user.role) }

pub fn check_clerk(user: User) {
  if not is_clerk(user) { fail calls.forbidden("Only the clerk can do that.") }
}

// Anyone may read a proposal.
pub fn proposal(db: State, id: Str) -> Proposal {
  db.proposals.get(id)
    else fail calls.not_found("There's no such proposal. It may have been deleted.")
}

pub fn proposal_for_clerk(db: State, user: User, id: Str) -> ignorable Proposal {
  check_clerk(user)
  proposal(db, id)
}
