// The rules that every change has to follow, whichever mutation or job made it. Each function says
// whether a change kept one rule, and `State.rules` applies them all.
import server/saved_state { Tx }
import ./roles { Role }
import ./state { State }

pub fn only_own_name(before: State, after: State, tx: Tx) -> Bool {
  tx.role >= Role.admin.rank()
    or after.names.all_changes(before.names, (user_id, _, _) => user_id == tx.user_id)
}

pub fn proposals_by_clerk(before: State, after: State, tx: Tx) -> Bool {
  after.proposals.all_changes(before.proposals, (_, _, _) => tx.role >= Role.clerk.rank())
}
