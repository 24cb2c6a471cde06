// What a clerk sees of a proposal: every comment, and every summary.
import server/backend { User }
import ../share/advice { Advice, advise }
import ../share/standing { Standing }
import ../share/tally { Tally }
import ./access
import ./account
import ./counting { Answer }
import ./state { CommentKey, State, Summary, SummaryKey }
import ./summaries { Pick, Wording }

pub data DeskComment { pick: Pick, author: Text, text: Text, standing: Standing, answer: Answer? }
pub data DeskSummary { wording: Wording, tally: Tally, advice: Advice }
pub data Desk { tally: Tally, comments: List<DeskComment>, summaries: List<DeskSummary> }

// Gives the comments and the summaries in the order that they were written.
export query get(user: User, db: State, proposal_id: Text) -> Desk {
  access.proposal_for_clerk(db, user, proposal_id)
  comments =
    db.comments.all().under(proposal_id).keys().filter_map(key => desk_comment(db, user, key))
  Desk {
    tally: counting.proposal_tally(db, proposal_id),
    comments: comments.sorted_by(comment => comment.pick.written_at),
    summaries: db.summaries.all()
      .under(proposal_id)
      .map(row => desk_summary(db, row.key(), row.value())),
  }
}

fn desk_summary(db: State, key: SummaryKey, summary: Summary) -> DeskSummary {
  held = counting.comments_under(db, key)
  DeskSummary {
    wording: summary.wording(key.1),
    tally: counting.tally_of(db, held),
    advice: advise(held.map(comment => counting.answer_at(db, comment)?.verdict)),
  }
}

fn desk_comment(db: State, user: User, key: CommentKey) -> DeskComment? {
  DeskComment {
    pick: try summaries.pick(db, user, key),
    author: account.name_of(db, key.1),
    text: (try access.comment(db, user, key)).text,
    standing: counting.standing_at(db, key),
    answer: counting.answer_at(db, key),
  }
}
