// Where each comment stands. No live count is saved, so none can fall out of step with the rows.
import ../share/standing { Standing, Verdict, is_objection, standing_of }
import ../share/tally { Tally }
import ./facts
import ./lemmas
import ./state { CommentKey, Rating, State, Summary, SummaryKey, Wording }

// What a resident said of a summary.
pub data Answer { verdict: Verdict, note: Text }

// An objection to words that are no longer over the comment. It's public, but isn't counted.
pub data EarlierObjection { objected_to: Text, answer: Answer }

// The summary that holds this comment, as it reads now.
pub fn wording_over(db: State, key: CommentKey) -> Wording? {
  id = try db.placements.get(key)
  (try db.summaries.get((key.0, id))).wording(id)
}

// A rating counts only while the very wording that it was given for is over the comment.
pub fn answer_at(db: State, key: CommentKey) -> Answer? {
  rating = try db.ratings.get(key)
  if wording_over(db, key) != rating.wording { return none }
  Answer { verdict: rating.verdict, note: rating.note }
}

pub fn earlier_objection_at(db: State, key: CommentKey) -> EarlierObjection? {
  claim (result is not none) == facts.has_earlier_objection(db, key)
  claim if result is some(objection) {
    db.ratings.row(key) is some(saved)
      and objection.objected_to == saved.wording.text
      and objection.answer.verdict == saved.verdict
      and objection.answer.note == saved.note
  }

  Rating { wording, verdict, note } = try db.ratings.get(key)
  if not is_objection(verdict) or wording_over(db, key) == wording { return none }
  EarlierObjection { objected_to: wording.text, answer: Answer { verdict, note } }
}

// A verdict that was left behind by a move, and would count again if the comment were moved back.
pub fn set_aside_at(db: State, key: CommentKey) -> Verdict? {
  rating = try db.ratings.get(key)
  id = rating.wording.summary_id
  is_current = (try db.summaries.get((key.0, id))).wording(id) == rating.wording
  if is_current and db.placements.get(key) != id { rating.verdict } else { none }
}

pub fn standing_at(db: State, key: CommentKey) -> Standing {
  // Silence never counts as agreement.
  claim if not db.ratings.has(key) { result is :unanswered | :unsummarized }
  claim result == facts.standing(db, key)

  standing_of(wording_over(db, key) is not none, answer_at(db, key)?.verdict)
}

// Gives them in the order that they were written.
pub fn summaries_on(db: State, proposal_id: Text) -> List<(SummaryKey, Summary)> {
  claim result.all_distinct(row => row.0.1)
  claim every row in result { row.0.0 == proposal_id and db.summaries.row(row.0) == row.1 }
  claim every id: Text {
    db.summaries.has((proposal_id, id)) == any row in result { row.0.1 == id }
  }

  rows = db.summaries.all().under(proposal_id).to_list()
  prove rows.all_distinct(row => row.0)
  prove every row in rows { row.0.0 == proposal_id and db.summaries.row(row.0) == row.1 }
  prove every id: Text {
    if db.summaries.has((proposal_id, id)) { rows.map(row => row.0).has((proposal_id, id)) }
  }

  rows
}

pub fn comments_under(db: State, summary: SummaryKey) -> List<CommentKey> {
  claim result.all_distinct(key => key)
  claim every key: CommentKey { result.has(key) == facts.is_under(db, key, summary) }
  claim if db.is_valid() {
    every kind: Standing {
      result.count(key => facts.standing(db, key) == kind) == facts.count_under(db, summary, kind)
    }
  }

  keys = db.placements.all_with_key(it => it.summary, summary).keys()
  prove every kind: Standing {
    if db.is_valid() {
      keys.count(key => facts.standing(db, key) == kind) == facts.count_under(db, summary, kind)
    }
  } by {
    lemmas.same_count(
      keys,
      facts.comments(db),
      key => facts.standing(db, key) == kind,
      key => facts.is_under(db, key, summary) and facts.standing(db, key) == kind,
    )
  }

  keys
}

pub fn tally_of(db: State, comments: [CommentKey]) -> Tally {
  claim every kind: Standing {
    result.count(kind) == comments.count(key => facts.standing(db, key) == kind)
  }

  Tally(comments.map(key => standing_at(db, key)))
}

pub fn proposal_tally(db: State, proposal_id: Str) -> Tally {
  // No comment is lost, or counted twice.
  claim result.confirmed + result.disputed + result.unanswered + result.unsummarized
    == db.comments.count_under(proposal_id)
  claim facts.is_tally_on(db, proposal_id, result)

  keys = db.comments.all().under(proposal_id).keys()
  prove every kind: Standing {
    keys.count(key => facts.standing(db, key) == kind) == facts.count_on(db, proposal_id, kind)
  } by {
    lemmas.same_count(
      keys,
      facts.comments(db),
      key => facts.standing(db, key) == kind,
      key => key.0 == proposal_id and facts.standing(db, key) == kind,
    )
  }

  tally_of(db, keys)
}
