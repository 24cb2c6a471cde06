// Where each comment stands. No count is saved, so none can fall out of step with the rows.
import ../share/standing { Standing, Verdict, standing_of }
import ../share/tally { Tally }
import ./facts
import ./state { CommentKey, State, SummaryKey, Wording }

// A rating that counts.
pub data Answer { verdict: Verdict, note: Text }

// The summary that holds this comment, as it reads now.
pub fn wording_over(db: State, key: CommentKey) -> Wording? {
  id = try db.placements.get(key)
  (try db.summaries.get((key.0, id))).wording(id)
}

// A rating counts only while the very wording that it was given for is over the comment.
pub fn answer_at(db: State, key: CommentKey) -> Answer? {
  rating = try db.ratings.get(key)
  if wording_over(db, key) != rating.wording { return none }
  Answer { verdict: rating.verdict, note: rating.note }
}

pub fn standing_at(db: State, key: CommentKey) -> Standing {
  // Silence never counts as agreement.
  claim if not db.ratings.has(key) { result is :unanswered | :unsummarized }
  claim result == facts.standing(db, key)

  standing_of(wording_over(db, key) is not none, answer_at(db, key)?.verdict)
}

pub fn comments_under(db: State, summary: SummaryKey) -> List<CommentKey> {
  db.placements.all_with_key(it => it.summary, summary).keys()
}

pub fn tally_of(db: State, comments: [CommentKey]) -> Tally {
  Tally(comments.map(key => standing_at(db, key)))
}

pub fn proposal_tally(db: State, proposal_id: Str) -> Tally {
  // No comment is lost, or counted twice.
  claim result.confirmed + result.disputed + result.unanswered + result.unsummarized
    == db.comments.count_under(proposal_id)

  tally_of(db, db.comments.all().under(proposal_id).keys())
}
