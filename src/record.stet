// A proposal's public record: each summary with its counts, and the words of those it misheard.
part record_claims
part record_privacy

import calls { CallError }
import error
import ../share/marks { Quote }
import ../share/standing { Standing, Verdict }
import ../share/tally { Tally }
import ./access
import ./counting
import ./facts
import ./lemmas
import ./state { CommentKey, PastWording, State, Summary, SummaryKey, Wording }

// If it has a mark, it has a handle too, by which a board member can open it.
pub data Objection { quote: Quote, verdict: Verdict, handle: Text? }

pub data EarlierQuote { objected_to: Text, objection: Objection }
pub data EarlierWording { text: Text, replaced_at: Moment, confirmed: Size, disputed: Size }

pub data PublicSummary {
  wording: Wording,
  earlier: List<EarlierWording>,
  tally: Tally,
  disputes: List<Objection>,
  earlier_objections: List<EarlierQuote>,
}

pub data Record { tally: Tally, summaries: List<PublicSummary> }

// This takes no user, so the board, the clerk and a visitor all read the same record.
export query get(db: State, proposal_id: Text) -> Record by anyone {
  claim succeeds == db.proposals.has(proposal_id)
  claim if succeeds and db.is_valid() { is_true_record(db, proposal_id, result) }

  // No comment is lost between the summaries, or counted under two.
  claim if succeeds and db.is_valid() { adds_up(result) }

  // Nobody who has objected is left off it.
  claim if succeeds and db.is_valid() { has_every_objection(db, proposal_id, result) }

  _ = access.proposal(db, proposal_id)
  record = Record {
    tally: counting.proposal_tally(db, proposal_id),
    summaries: public_summaries(db, proposal_id).sorted_by(summary => -summary.tally.confirmed),
  }

  proof true_record_adds_up(db, proposal_id, record)
  proof true_record_has_every_objection(db, proposal_id, record)
  record
}

fn public_summaries(db: State, proposal_id: Text) -> List<PublicSummary> {
  claim lists_each_once(db, proposal_id, result)
  claim if db.is_valid() {
    every shown in result { is_true_summary(db, proposal_id, shown) }
  }

  rows = counting.summaries_on(db, proposal_id)
  summaries = rows.map(((key, summary)) => public_summary(db, key, summary))
  prove every i, row in rows { summaries[i].wording.summary_id == row.0.1 }
  summaries
}

fn public_summary(db: State, key: SummaryKey, summary: Summary) -> PublicSummary {
  claim result.wording.summary_id == key.1
  claim if db.is_valid() and db.summaries.row(key) == summary { is_true_summary(db, key.0, result) }

  held = counting.comments_under(db, key)
  disputes = held.filter_map(comment_key => dispute(db, comment_key))
  spec disputed = held.filter(it => facts.standing(db, it) == :disputed)
  prove disputed.size == held.count(it => facts.standing(db, it) == :disputed)
  prove if db.is_valid() { disputes.size == disputed.size }
  prove if db.is_valid() { are_quotes_of_disputes(db, key, disputed, disputes) }
  PublicSummary {
    wording: summary.wording(key.1),
    earlier: summary.earlier.map(earlier_wording),
    tally: counting.tally_of(db, held),
    disputes,
    earlier_objections: earlier_quotes(db, key),
  }
}

fn earlier_wording(past: PastWording) -> EarlierWording {
  PastWording { text, replaced_at, confirmed, disputed } = past
  EarlierWording { text, replaced_at, confirmed, disputed }
}

fn dispute(db: State, key: CommentKey) -> Objection? {
  // Everyone who disputes their summary is quoted, and nobody else is.
  claim (result is not none)
    == (db.comments.has(key) and counting.standing_at(db, key) is :disputed)
  claim if result is some(quoted) { is_quote_of(db, key, quoted) }

  objection(db, key, (try counting.answer_at(db, key)).verdict)
}

fn objection(db: State, key: CommentKey, verdict: Verdict) -> Objection? {
  quote = try access.quote(db, none, key)
  Objection { verdict, handle: if quote.has_mark() { access.handle(db, key) } else { none }, quote }
}

fn earlier_quotes(db: State, summary: SummaryKey) -> List<EarlierQuote> {
  claim if db.is_valid() { quotes_each_earlier_objection_once(db, summary, result) }

  held = counting.comments_under(db, summary)
  quotes = held.filter_map(key => earlier_quote(db, key))
  spec objectors = held.filter(key => facts.has_earlier_objection(db, key))
  prove objectors.all_distinct(key => key)
  prove if db.is_valid() { quotes.size == objectors.size }
  prove if db.is_valid() {
    are_quotes_of_earlier_objections(db, summary, objectors, quotes)
  }

  quotes
}

fn earlier_quote(db: State, key: CommentKey) -> EarlierQuote? {
  claim (result is not none) == (db.comments.has(key) and facts.has_earlier_objection(db, key))
  claim if result is some(quoted) { is_earlier_quote_of(db, key, quoted) }

  earlier = try counting.earlier_objection_at(db, key)
  EarlierQuote {
    objected_to: earlier.objected_to,
    objection: try objection(db, key, earlier.answer.verdict),
  }
}
