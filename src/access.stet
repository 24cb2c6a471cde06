// Who may see and do what. Queries and mutations get their rows from these functions, and don't
// test the user themselves.
import calls
import server/backend { User }
import ./roles

pub fn is_clerk(user: User) -> Bool { roles.is_clerk(user.role) }

pub fn check_clerk(user: User) {
  if not is_clerk(user) { fail calls.forbidden("Only the clerk can do that.") }
}
