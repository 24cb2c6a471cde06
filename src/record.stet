// A proposal's public record: each summary with its counts, and the words of those it misheard.
import ../share/tally { Tally }
import ./access
import ./account
import ./counting { Answer }
import ./state { CommentKey, PastWording, State, Summary, SummaryKey, Wording }

pub data Dispute { author: Text, text: Text, answer: Answer }
pub data EarlierWording { text: Text, replaced_at: Moment, confirmed: Size, disputed: Size }

pub data PublicSummary {
  wording: Wording,
  earlier: List<EarlierWording>,
  tally: Tally,
  disputes: List<Dispute>,
}

pub data Record { tally: Tally, summaries: List<PublicSummary> }

// This takes no user, so the board, the clerk and a visitor all read the same record.
export query get(db: State, proposal_id: Text) -> Record by anyone {
  _ = access.proposal(db, proposal_id)
  summaries =
    db.summaries.all().under(proposal_id).map(row => public_summary(db, row.key(), row.value()))
  Record {
    tally: counting.proposal_tally(db, proposal_id),
    summaries: summaries.sorted_by(summary => -summary.tally.confirmed),
  }
}

fn public_summary(db: State, key: SummaryKey, summary: Summary) -> PublicSummary {
  held = counting.comments_under(db, key)
  PublicSummary {
    wording: summary.wording(key.1),
    earlier: summary.earlier.map(earlier_wording),
    tally: counting.tally_of(db, held),
    disputes: held.filter_map(comment_key => dispute(db, comment_key)),
  }
}

fn earlier_wording(past: PastWording) -> EarlierWording {
  PastWording { text, replaced_at, confirmed, disputed } = past
  EarlierWording { text, replaced_at, confirmed, disputed }
}

fn dispute(db: State, key: CommentKey) -> Dispute? {
  // Everyone who disputes their summary is quoted in full, and nobody else is.
  claim (result is not none)
    == (db.comments.has(key) and counting.standing_at(db, key) is :disputed)
  claim if result is some(quoted) { access.comment(db, none, key)?.text == quoted.text }

  comment = try access.comment(db, none, key)
  Dispute {
    author: account.name_of(db, key.1),
    text: comment.text,
    answer: try counting.answer_at(db, key),
  }
}
