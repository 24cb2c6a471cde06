// How a resident says whether the summary over their comment is fair.
import calls { Seen }
import server/backend { User }
import ../share/standing { Verdict }
import ./access
import ./state { Rating, State, Wording }

pub type Note = state.Note

// `seen` is only compared. Which summary is rated depends on where the caller's own comment is.
export mutation give(
  user: User,
  edit db: State,
  proposal_id: Text,
  seen: Seen<Wording>,
  verdict: Verdict,
  note: Note = "",
) {
  wording = access.wording_to_rate(db, user, proposal_id)
  seen.check_unchanged(
    wording,
    message: "That isn't the summary that's over your comment now. Please read it again.",
  )

  // A note is an objection, so none is kept with "fair".
  objection: Note = if verdict is :fair or note.is_blank() { "" } else { note }
  db.ratings.put((proposal_id, user.id), Rating { wording, verdict, note: objection })
}

export mutation take_back(user: User, edit db: State, proposal_id: Text) {
  db.ratings.remove((proposal_id, user.id))
}
