// What the saved rows mean, for claims to compare the code with. These read the rows directly, and
// share no helper with the code, so that one slip can't change both.
import server/private_rows
import ../share/marks { Quote, Words }
import ../share/standing { Standing, Verdict }
import ../share/tally { Tally }
import ./state { CommentKey, KeptObjectionKey, Redaction, State, SummaryKey, Wording }

// Which of the four counts a comment is in.
pub spec fn standing(db: State, key: CommentKey) -> Standing {
  id = db.placements.row(key) else return :unsummarized
  summary = db.summaries.row((key.0, id)) else return :unsummarized
  rating = db.ratings.row(key) else return :unanswered
  is_of_these_words = rating.wording.summary_id == id
    and rating.wording.revision == summary.earlier.size
    and rating.wording.text == summary.text
  if not is_of_these_words { return :unanswered }
  if rating.verdict is :fair { :confirmed } else { :disputed }
}

pub spec fn others_stand_as_before(before: State, after: State, own: CommentKey) -> Bool {
  every key: CommentKey { key == own or standing(after, key) == standing(before, key) }
}

// Whether this is the summary that holds the comment, as it reads now.
pub spec fn is_wording_over(db: State, key: CommentKey, wording: Wording) -> Bool {
  summary = db.summaries.row((key.0, wording.summary_id)) else return false
  db.placements.row(key) == wording.summary_id
    and wording.revision == summary.earlier.size
    and wording.text == summary.text
}

// Its author's verdict on words that some summary still has, wherever the comment now is.
pub spec fn uncleared_verdict(db: State, key: CommentKey) -> Verdict? {
  rating = try db.ratings.row(key)
  summary = try db.summaries.row((key.0, rating.wording.summary_id))
  is_cleared =
    rating.wording.revision != summary.earlier.size or rating.wording.text != summary.text
  if is_cleared { none } else { rating.verdict }
}

// Whether its author's latest answer is partly fair or wrong, whatever has become of the summary.
pub spec fn has_objection(db: State, key: CommentKey) -> Bool {
  db.ratings.row(key)?.verdict is some(:partly_fair | :wrong)
}

// Whether that objection is to words that are no longer over the comment.
pub spec fn has_earlier_objection(db: State, key: CommentKey) -> Bool {
  has_objection(db, key) and standing(db, key) is not :disputed
}

// A comment's words, as they're saved.
pub spec fn words(db: State, key: CommentKey) -> Text? {
  stored = try db.comments.row(key)
  stored.read(private_rows.read_as(stored.owner))?.text
}

// Those words, with its author's name and note.
pub spec fn all_words(db: State, key: CommentKey) -> Words? {
  Words {
    author: db.names.row(key.1) else "",
    text: try words(db, key),
    note: db.ratings.row(key)?.note else "",
  }
}

pub spec fn redactions(db: State, key: CommentKey) -> [Redaction] {
  stored = db.redactions.row(key) else return []
  stored.read(private_rows.read_as(stored.owner)) else []
}

// What's left of them under its redactions. The code calls `quoted` too, so that has claims of its
// own, in share/marks.stet.
pub spec fn quote(db: State, key: CommentKey) -> Quote? {
  (try all_words(db, key)).quoted(redactions(db, key).map(made => made.withheld))
}

pub spec fn has_mark(shown: Quote) -> Bool {
  shown.author.marks.size + shown.text.marks.size + shown.note.marks.size > 0
}

pub spec fn has_public_mark(db: State, key: CommentKey) -> Bool {
  has_objection(db, key) and quote(db, key) is some(shown) and has_mark(shown)
}

// What the board can open it by, if they can.
pub spec fn handle(db: State, key: CommentKey) -> Text? {
  if has_public_mark(db, key) { redactions(db, key).first()?.id } else { none }
}

// What a kept record has of an objector, besides their name and their comment.
pub data KeptAs {
  summary_id: Text,
  is_earlier: Bool,
  verdict: Verdict,
  objected_to: Text,
  note: Text,
  is_note_taken_down: Bool,
}

// This one runs, since a rule checks it on every save.
pub fn kept_as(db: State, key: KeptObjectionKey) -> KeptAs? {
  (kept, rating) = (try db.kept_objections.get(key), try db.ratings.get((key.0, key.1)))
  KeptAs {
    summary_id: kept.summary_id,
    is_earlier: kept.is_earlier,
    verdict: kept.answer?.verdict else rating.verdict,
    objected_to: kept.answer?.objected_to else rating.wording.text,
    note: if kept.answer?.note is none | some(:same) { rating.note } else { "" },
    is_note_taken_down: kept.answer?.note is some(:taken_down),
  }
}

// The key of every comment, once each.
pub spec fn comments(db: State) -> [CommentKey] {
  claim result.all_distinct(key => key)
  claim every key: CommentKey { result.has(key) == db.comments.has(key) }

  db.comments.contents().keys()
}

pub spec fn is_under(db: State, comment: CommentKey, summary: SummaryKey) -> Bool {
  comment.0 == summary.0 and db.placements.row(comment) == summary.1
}

pub spec fn count_on(db: State, proposal_id: Text, kind: Standing) -> Int {
  comments(db).count(key => key.0 == proposal_id and standing(db, key) == kind)
}

pub spec fn count_under(db: State, summary: SummaryKey, kind: Standing) -> Int {
  comments(db).count(key => is_under(db, key, summary) and standing(db, key) == kind)
}

// Whether these are the four counts of the comments on this proposal.
pub spec fn is_tally_on(db: State, proposal_id: Text, tally: Tally) -> Bool {
  tally.confirmed == count_on(db, proposal_id, :confirmed)
    and tally.disputed == count_on(db, proposal_id, :disputed)
    and tally.unanswered == count_on(db, proposal_id, :unanswered)
    and tally.unsummarized == count_on(db, proposal_id, :unsummarized)
}

// Whether these are the four counts of the comments under this summary.
pub spec fn is_tally_under(db: State, summary: SummaryKey, tally: Tally) -> Bool {
  tally.confirmed == count_under(db, summary, :confirmed)
    and tally.disputed == count_under(db, summary, :disputed)
    and tally.unanswered == count_under(db, summary, :unanswered)
    and tally.unsummarized == count_under(db, summary, :unsummarized)
}
