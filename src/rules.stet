// The rules that every change has to follow, whichever mutation or job made it. Each function says
// whether a change follows one rule, and `State.rules` applies them all.
import server/saved_state { Tx }
import ./facts { KeptAs }
import ./roles { Role }
import ./state { CommentKey, KeptObjectionKey, ProposalChange, State }

pub fn only_own_name(before: State, after: State, tx: Tx) -> Bool {
  tx.role >= Role.admin.rank()
    or after.names.all_changes(before.names, (user_id, _, _) => user_id == tx.user_id)
}

pub fn proposals_by_clerk(before: State, after: State, tx: Tx) -> Bool {
  after.proposals.all_changes(before.proposals, (_, _, _) => tx.role >= Role.clerk.rank())
}

pub fn commented_proposals_stay(before: State, after: State) -> Bool {
  after.proposals.all_changes(before.proposals, (id, _, proposal) => {
    proposal is not none or after.comments.count_under(id) == 0
  })
}

// A change under comments adds one true entry at the end. Nothing else adds or edits one, and one
// is removed only with its proposal.
pub fn history_is_true(before: State, after: State, tx: Tx) -> Bool {
  has_due_entries = after.proposals.all_changes(before.proposals, (id, _, _) => {
    due = due_entry(before, after, id, tx) else return true
    next = (id, Int(before.history.count_under(id)))
    not before.history.has(next) and after.history.get(next) == due
  })

  has_due_entries
    and after.history.all_changes(before.history, ((id, position), old_entry, entry) => {
      if old_entry is not none { return entry is none and not after.proposals.has(id) }
      position == before.history.count_under(id) and entry == due_entry(before, after, id, tx)
    })
}

fn due_entry(before: State, after: State, id: Str, tx: Tx) -> ProposalChange? {
  (was, now) = (try before.proposals.get(id), try after.proposals.get(id))
  is_same =
    now.title == was.title and now.description == was.description and now.closes_at == was.closes_at
  if is_same or before.comments.count_under(id) == 0 { return none }

  ProposalChange {
    changed_at: tx.now,
    title: if now.title == was.title { none } else { was.title },
    description: if now.description == was.description { none } else { was.description },
    closes_at: if now.closes_at == was.closes_at { none } else { was.closes_at },
  }
}

// ## Comments

pub fn comments_by_author(before: State, after: State, tx: Tx) -> Bool {
  after.comments.all_changes(before.comments, ((_, author_id), _, comment) => {
    author_id == tx.user_id and (comment is none or comment?.owner == author_id)
  })
}

pub fn comments_from_residents(before: State, after: State, tx: Tx) -> Bool {
  after.comments.all_changes(before.comments, (_, old_comment, _) => {
    old_comment is not none or tx.role == Role.resident.rank()
  })
}

pub fn comments_in_time(before: State, after: State, tx: Tx) -> Bool {
  after.comments.all_changes(before.comments, ((proposal_id, _), _, _) => {
    before.proposals.get(proposal_id) is some(proposal) and tx.now < proposal.closes_at
  })
}

// What was said about the old words mustn't be taken to cover the new ones.
pub fn changed_comments_start_over(before: State, after: State) -> Bool {
  after.comments.all_changes(
    before.comments,
    (key, _, _) => not after.placements.has(key) and not after.ratings.has(key),
  )
}

// ## Summaries

pub fn summaries_by_clerk(before: State, after: State, tx: Tx) -> Bool {
  is_clerk = tx.role >= Role.clerk.rank()
  after.summaries.all_changes(before.summaries, (_, _, _) => is_clerk)
    and after.placements.all_changes(
      before.placements,
      (_, _, placed) => placed is none or is_clerk,
    )
}

// So every change to a summary is a new revision, which none of its ratings names.
pub fn earlier_wordings_stay(before: State, after: State) -> Bool {
  after.summaries.all_changes(before.summaries, (_, old_summary, new_summary) => {
    (some(was), some(now)) = (old_summary, new_summary) else return true
    count = was.earlier.size
    now.earlier.size == count + 1
      and now.earlier[..count] == was.earlier
      and now.earlier[count].text == was.text
  })
}

// Words that a clerk has just written have nobody's agreement, or objection. This is only for the
// prover.
pub spec fn new_wordings_start_unanswered(before: State, after: State) -> Bool {
  every key: CommentKey {
    if after.placements.row(key) is some(id)
        and after.summaries.row((key.0, id))?.text != before.summaries.row((key.0, id))?.text {
      facts.standing(after, key) is :unanswered
    }
  }
}

// A resident whose comment is under no summary has nothing to object to.
pub fn unplaced_by_author(before: State, after: State, tx: Tx) -> Bool {
  after.placements.all_changes(before.placements, ((_, author_id), _, placed) => {
    placed is not none or author_id == tx.user_id
  })
}

pub fn placements_are_whole(before: State, after: State) -> Bool {
  has_both = after.placements.all_changes(before.placements, (key, _, placed) => {
    summary_id = placed else return true
    after.comments.has(key) and after.summaries.has((key.0, summary_id))
  })

  has_both and after.summaries.all_changes(before.summaries, (key, _, summary) => {
    summary is not none or after.placements.count_by(it => it.summary, key) == 0
  })
}

// ## Ratings

pub fn ratings_by_author(before: State, after: State, tx: Tx) -> Bool {
  after.ratings.all_changes(before.ratings, ((_, author_id), _, _) => author_id == tx.user_id)
}

// The record finds an objection through the summary that holds its comment.
pub fn rated_comments_are_placed(before: State, after: State) -> Bool {
  after.ratings.all_changes(
    before.ratings,
    (key, _, rating) => rating is none or after.placements.has(key),
  )
    and after.placements.all_changes(
      before.placements,
      (key, _, placed) => placed is not none or not after.ratings.has(key),
    )
}

pub fn ratings_of_own_summary(before: State, after: State) -> Bool {
  after.ratings.all_changes(before.ratings, (key, _, rating) => {
    rated = rating?.wording else return true
    before.placements.get(key) is some(id)
      and before.summaries.get((key.0, id)) is some(summary)
      and rated == summary.wording(id)
  })
}

// Whatever anyone else does, an objection stays saved with its comment and its proposal, which is
// all that the record needs to quote it. This is only for the prover.
pub spec fn objections_stay(before: State, after: State, user_id: Text) -> Bool {
  every key: CommentKey {
    if key.1 != user_id and facts.has_objection(before, key) {
      after.ratings.row(key) == before.ratings.row(key)
        and facts.words(after, key) == facts.words(before, key)
        and (after.proposals.has(key.0) or not before.proposals.has(key.0))
    }
  }
}

// Such a rating wouldn't count yet, but a rewording could make it count.
pub fn ratings_are_not_ahead(before: State, after: State) -> Bool {
  after.ratings.all_changes(before.ratings, (key, _, rating) => {
    rated = rating?.wording else return true
    summary = after.summaries.get((key.0, rated.summary_id)) else return true
    rated.revision <= summary.earlier.size
  })
}

// ## Redactions

// The one exception is that they're deleted along with their comment.
pub fn redactions_by_clerk(before: State, after: State, tx: Tx) -> Bool {
  after.redactions.all_changes(before.redactions, (key, _, redactions) => {
    if not after.comments.has(key) { return redactions is none }
    tx.role >= Role.clerk.rank()
      and (redactions is none or redactions?.owner == key.1)
      and leaves_words_and_counts(before, after)
  })
}

fn leaves_words_and_counts(before: State, after: State) -> Bool {
  after.names.all_changes(before.names, (_, _, _) => false)
    and after.comments.all_changes(before.comments, (_, _, _) => false)
    and after.summaries.all_changes(before.summaries, (_, _, _) => false)
    and after.placements.all_changes(before.placements, (_, _, _) => false)
    and after.ratings.all_changes(before.ratings, (_, _, _) => false)
}

pub fn redactions_go_with_comment(before: State, after: State) -> Bool {
  after.comments.all_changes(
    before.comments,
    (key, _, comment) => comment is not none or not after.redactions.has(key),
  )
}

// ## Kept records

pub fn records_kept_by_clerk(before: State, after: State, tx: Tx) -> Bool {
  after.kept_records.all_changes(before.kept_records, ((proposal_id, _), _, kept) => {
    kept_at = kept?.kept_at else return true
    tx.role >= Role.clerk.rank()
      and kept_at == tx.now
      and after.proposals.has(proposal_id)
      and leaves_words_and_counts(before, after)
  })
}

pub fn kept_records_are_fixed(before: State, after: State) -> Bool {
  after.kept_records.all_changes(
    before.kept_records,
    ((proposal_id, _), old_kept, _) => old_kept is none or not after.proposals.has(proposal_id),
  )
    and after.proposals.all_changes(
      before.proposals,
      (id, _, proposal) => proposal is not none or after.kept_records.count_under(id) == 0,
    )
}

// An objector stays on a kept record for just as long as they go on objecting. Only they can change
// their rating, and a changed comment loses its own. So a kept record never quotes another comment
// than it did, and no clerk can take an objection off it.
pub fn kept_objections_last_until_ended(before: State, after: State) -> Bool {
  are_called_for = after.kept_objections.all_changes(
    before.kept_objections,
    ((proposal_id, author_id, id), old_kept, kept) => {
      comment = (proposal_id, author_id)
      if old_kept is not none {
        return (kept is not none) == goes_on_objecting(before, after, comment)
      }

      is_objecting(after, comment)
        and kept?.answer is none
        and after.kept_records.has((proposal_id, id))
        and not before.kept_records.has((proposal_id, id))
    },
  )

  are_called_for and after.ratings.all_changes(before.ratings, (key, _, _) => {
    goes_on_objecting(before, after, key) or after.kept_objections.count_under(key) == 0
  })
}

// They keep their place, their verdict and the words that they objected to. Their note stays until
// they give another or none, and nothing comes in its place.
pub fn kept_objections_stay_as_they_were(before: State, after: State) -> Bool {
  after.kept_objections.all_changes(
    before.kept_objections,
    (key, _, _) => is_as_it_was(before, after, key),
  )
    and after.ratings.all_changes(before.ratings, (comment, _, _) => {
      after.kept_objections.all().under(comment).keys().all(key => is_as_it_was(before, after, key))
    })
}

fn is_as_it_was(before: State, after: State, key: KeptObjectionKey) -> Bool {
  (some(was), some(now)) = (facts.kept_as(before, key), facts.kept_as(after, key)) else return true
  is_replaced = was.note != "" and after.ratings.get((key.0, key.1))?.note != was.note
  now == if is_replaced { KeptAs { ..was, note: "", is_note_taken_down: true } } else { was }
}

fn goes_on_objecting(before: State, after: State, key: CommentKey) -> Bool {
  is_objecting(before, key) and is_objecting(after, key)
}

fn is_objecting(db: State, key: CommentKey) -> Bool {
  db.ratings.get(key)?.verdict is some(:partly_fair | :wrong)
}
