// What a clerk sees of a proposal: every comment, and every summary.
import server/backend { User }
import ../share/standing { Standing }
import ../share/tally { Tally }
import ./access
import ./account
import ./counting
import ./state { CommentKey, State }
import ./summaries { Pick, Wording }

pub data DeskComment { pick: Pick, author: Text, text: Text, standing: Standing }
pub data DeskSummary { wording: Wording }
pub data Desk { tally: Tally, comments: List<DeskComment>, summaries: List<DeskSummary> }

// Gives the comments and the summaries in the order that they were written.
export query get(user: User, db: State, proposal_id: Text) -> Desk {
  access.proposal_for_clerk(db, user, proposal_id)
  comments =
    db.comments.all().under(proposal_id).keys().filter_map(key => desk_comment(db, user, key))
  Desk {
    tally: counting.proposal_tally(db, proposal_id),
    comments: comments.sorted_by(comment => comment.pick.written_at),
    summaries: db.summaries.all()
      .under(proposal_id)
      .map(row => DeskSummary { wording: row.value().wording(row.key().1) }),
  }
}

fn desk_comment(db: State, user: User, key: CommentKey) -> DeskComment? {
  DeskComment {
    pick: try summaries.pick(db, user, key),
    author: account.name_of(db, key.1),
    text: (try access.comment(db, user, key)).text,
    standing: counting.standing_at(db, key),
  }
}
