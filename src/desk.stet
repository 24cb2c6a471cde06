// What a clerk sees of a proposal: every comment, and every summary.
import server/backend { User }
import ../share/advice { Advice, advise }
import ../share/marks { Withheld }
import ../share/standing { Standing }
import ../share/tally { Tally }
import ./access
import ./account
import ./counting { Answer, EarlierObjection }
import ./facts
import ./roles { Role }
import ./state { CommentKey, State, Summary, SummaryKey }
import ./summaries { Pick, Wording }

pub data DeskRedaction { key id: Text, withheld: Withheld, clerk: Text, made_at: Moment }

pub data DeskComment {
  pick: Pick,
  author: Text,
  text: Text,
  standing: Standing,
  answer: Answer?,
  earlier_objection: EarlierObjection?,
  redactions: List<DeskRedaction>,
}

pub data DeskSummary { wording: Wording, tally: Tally, advice: Advice }
pub data Desk { tally: Tally, comments: List<DeskComment>, summaries: List<DeskSummary> }

// Gives the comments and the summaries in the order that they were written.
export query get(user: User, db: State, proposal_id: Text) -> Desk {
  claim succeeds == (user.role >= Role.clerk.rank() and db.proposals.has(proposal_id))
  claim if succeeds { facts.is_tally_on(db, proposal_id, result.tally) }
  claim if succeeds and db.is_valid() {
    every shown in result.summaries {
      is_true_summary(db, (proposal_id, shown.wording.summary_id), shown)
    }
  }

  // No summary is left off the desk.
  claim if succeeds {
    every id: Text {
      db.summaries.has((proposal_id, id))
        == any shown in result.summaries { shown.wording.summary_id == id }
    }
  }

  access.proposal_for_clerk(db, user, proposal_id)
  comments =
    db.comments.all().under(proposal_id).keys().filter_map(key => desk_comment(db, user, key))
  rows = counting.summaries_on(db, proposal_id)
  shown_summaries = rows.map(((key, summary)) => desk_summary(db, key, summary))
  prove every i, row in rows { shown_summaries[i].wording.summary_id == row.0.1 }
  Desk {
    tally: counting.proposal_tally(db, proposal_id),
    comments: comments.sorted_by(comment => comment.pick.written_at),
    summaries: shown_summaries,
  }
}

fn desk_summary(db: State, key: SummaryKey, summary: Summary) -> DeskSummary {
  claim result.wording.summary_id == key.1
  claim if db.is_valid() and db.summaries.row(key) == summary { is_true_summary(db, key, result) }

  held = counting.comments_under(db, key)
  DeskSummary {
    wording: summary.wording(key.1),
    tally: counting.tally_of(db, held),
    advice: advise(held.map(comment => counting.answer_at(db, comment)?.verdict)),
  }
}

fn desk_comment(db: State, user: User, key: CommentKey) -> DeskComment? {
  DeskComment {
    pick: try summaries.pick(db, user, key),
    author: account.name_of(db, key.1),
    text: (try access.comment(db, user, key)).text,
    standing: counting.standing_at(db, key),
    answer: counting.answer_at(db, key),
    earlier_objection: counting.earlier_objection_at(db, key),
    redactions: access.redactions(db, user, key).map(made => DeskRedaction {
      id: made.id,
      withheld: made.withheld,
      clerk: account.name_of(db, made.clerk_id),
      made_at: made.made_at,
    }),
  }
}

// Its words and counts are right, it's flagged exactly when it's disputed, and it's "confirmed by
// all" exactly when that's so.
spec fn is_true_summary(db: State, key: SummaryKey, shown: DeskSummary) -> Bool {
  Tally { confirmed, disputed, unanswered, .. } = shown.tally
  db.summaries.row(key)?.text == shown.wording.text
    and facts.is_tally_under(db, key, shown.tally)
    and shown.advice.needs_work() == (disputed > 0)
    and (shown.advice is :keep) == (confirmed > 0 and disputed + unanswered == 0)
}
