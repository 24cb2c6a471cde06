// The rules that every change has to follow, whichever mutation or job made it. Each function says
// whether a change kept one rule, and `State.rules` applies them all.
import server/saved_state { Tx }
import ./roles { Role }
import ./state { State }

pub fn only_own_name(before: State, after: State, tx: Tx) -> Bool {
  tx.role >= Role.admin.rank()
    or after.names.all_changes(before.names, (user_id, _, _) => user_id == tx.user_id)
}

pub fn proposals_by_clerk(before: State, after: State, tx: Tx) -> Bool {
  after.proposals.all_changes(before.proposals, (_, _, _) => tx.role >= Role.clerk.rank())
}

pub fn commented_proposals_stay(before: State, after: State) -> Bool {
  after.proposals.all_changes(before.proposals, (id, _, proposal) => {
    proposal is not none or after.comments.count_under(id) == 0
  })
}

// ## Comments

pub fn comments_by_author(before: State, after: State, tx: Tx) -> Bool {
  after.comments.all_changes(before.comments, ((_, author_id), _, comment) => {
    author_id == tx.user_id and (comment is none or comment?.owner == author_id)
  })
}

pub fn comments_from_residents(before: State, after: State, tx: Tx) -> Bool {
  after.comments.all_changes(before.comments, (_, old_comment, _) => {
    old_comment is not none or tx.role == Role.resident.rank()
  })
}

pub fn comments_in_time(before: State, after: State, tx: Tx) -> Bool {
  after.comments.all_changes(before.comments, ((proposal_id, _), _, _) => {
    before.proposals.get(proposal_id) is some(proposal) and tx.now < proposal.closes_at
  })
}
