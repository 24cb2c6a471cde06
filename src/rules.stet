// The rules that every change has to follow, whichever mutation or job made it. If one is broken,
// nothing is saved. A `proved require` also has the prover show that no mutation can break it.
import server/saved_state { Tx }
import ./roles { Role }
import ./state { State }

pub fn check_names(before: State, after: State, edit tx: Tx) {
  only_own = after.names.all_changes(before.names, (user_id, _, _) => user_id == tx.user_id)
  tx.guard_rule(
    "only an admin can set someone else's name",
    only_own or tx.role >= Role.admin.rank(),
  )
}

pub fn check_proposals(before: State, after: State, edit tx: Tx) {
  by_clerk =
    after.proposals.all_changes(before.proposals, (_, _, _) => tx.role >= Role.clerk.rank())
  kept_by_clerk = tx.keeps_rule("only a clerk can change a proposal", by_clerk)
  proved require kept_by_clerk
}
