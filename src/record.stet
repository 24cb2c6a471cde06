// A proposal's public record: each summary with its counts, and the words of those it misheard.
part record_claims
part record_privacy

import calls { CallError }
import error
import ../share/marks { Quote }
import ../share/standing { Standing, Verdict }
import ../share/tally { Tally }
import ./access
import ./counting
import ./facts
import ./lemmas
import ./state { CommentKey, PastWording, Rating, State, Summary, SummaryKey, Wording }

// If it has a mark, it has a handle too, by which a board member can open it. Only a kept record
// says that a note has been taken down.
pub data Objection {
  quote: Quote,
  verdict: Verdict,
  handle: Text?,
  is_note_taken_down: Bool = false,
}

pub data EarlierQuote { objected_to: Text, objection: Objection }
pub data EarlierWording { text: Text, replaced_at: Moment, confirmed: Size, disputed: Size }

pub data PublicSummary {
  wording: Wording,
  earlier: List<EarlierWording>,
  tally: Tally,
  disputes: List<Objection>,
  earlier_objections: List<EarlierQuote>,
}

pub data Record { tally: Tally, summaries: List<PublicSummary> }

// This takes no user, so the board, the clerk and a visitor all read the same record.
export query get(db: State, proposal_id: Text) -> Record by anyone {
  claim succeeds == db.proposals.has(proposal_id)
  claim if succeeds and db.is_valid() { is_true_record(db, proposal_id, result) }

  // No comment is lost between the summaries, or counted under two.
  claim if succeeds and db.is_valid() { adds_up(result) }

  // Nobody who has objected is left off it.
  claim if succeeds and db.is_valid() { has_every_objection(db, proposal_id, result) }

  _ = access.proposal(db, proposal_id)
  record = Record {
    tally: counting.proposal_tally(db, proposal_id),
    summaries: public_summaries(db, proposal_id).sorted_by(summary => -summary.tally.confirmed),
  }

  proof true_record_adds_up(db, proposal_id, record)
  proof true_record_has_every_objection(db, proposal_id, record)
  record
}

fn public_summaries(db: State, proposal_id: Text) -> List<PublicSummary> {
  claim lists_each_once(db, proposal_id, result)
  claim if db.is_valid() {
    every shown in result { is_true_summary(db, proposal_id, shown) }
  }

  rows = counting.summaries_on(db, proposal_id)
  summaries = rows.map(((key, summary)) => public_summary(db, key, summary))
  prove every i, row in rows { summaries[i].wording.summary_id == row.0.1 }
  summaries
}

fn public_summary(db: State, key: SummaryKey, summary: Summary) -> PublicSummary {
  claim result.wording.summary_id == key.1
  claim if db.is_valid() and db.summaries.row(key) == summary { is_true_summary(db, key.0, result) }

  (disputing, objected_earlier) = (disputers(db, key), earlier_objectors(db, key))
  disputes = disputing.map(comment => objection(db, comment))
  earlier_objections = objected_earlier.map(comment => earlier_quote(db, comment))
  held = counting.comments_under(db, key)
  prove disputing.size == held.count(it => facts.standing(db, it) == :disputed)
  prove are_quotes_of_disputes(db, key, disputing, disputes)
  prove are_quotes_of_earlier_objections(db, key, objected_earlier, earlier_objections)
  PublicSummary {
    wording: summary.wording(key.1),
    earlier: summary.earlier.map(earlier_wording),
    tally: counting.tally_of(db, held),
    disputes,
    earlier_objections,
  }
}

pub fn earlier_wording(past: PastWording) -> EarlierWording {
  PastWording { text, replaced_at, confirmed, disputed } = past
  EarlierWording { text, replaced_at, confirmed, disputed }
}

fn disputers(db: State, summary: SummaryKey) -> List<CommentKey> {
  claim result
    == counting.comments_under(db, summary).filter(key => facts.standing(db, key) == :disputed)

  counting.comments_under(db, summary).filter(key => counting.standing_at(db, key) == :disputed)
}

fn earlier_objectors(db: State, summary: SummaryKey) -> List<CommentKey> {
  claim result
    == counting.comments_under(db, summary).filter(key => facts.has_earlier_objection(db, key))

  counting.comments_under(db, summary)
    .filter(key => counting.earlier_objection_at(db, key) is not none)
}

fn objection(db: State, key: CommentKey) -> Objection {
  claim facts.has_objection(db, key) and is_quote_of(db, key, result)

  quote = public_quote(db, key)
  handle = handle_for(db, key, quote)
  Objection { quote, verdict: rating_at(db, key).verdict, handle }
}

fn earlier_quote(db: State, key: CommentKey) -> EarlierQuote {
  claim facts.has_objection(db, key) and is_earlier_quote_of(db, key, result)

  EarlierQuote { objected_to: rating_at(db, key).wording.text, objection: objection(db, key) }
}

pub fn public_quote(db: State, key: CommentKey) -> Quote {
  access.quote(db, none, key) else panic("an objection's comment is public")
}

// This goes by what's shown, since a handle would give away a mark in anything that's left out.
pub fn handle_for(db: State, key: CommentKey, shown: Quote) -> Text? {
  if shown.has_mark() { access.handle(db, key) } else { none }
}

pub fn rating_at(db: State, key: CommentKey) -> Rating {
  db.ratings.get(key) else panic("an objection is a rating")
}
