// How a resident says whether the summary over their comment is fair.
import calls { Seen }
import server/backend { User }
import ../share/standing { Standing, Verdict, is_objection }
import ./access
import ./answers
import ./facts
import ./state { Rating, State, Wording }

pub type Note = state.Note

// `seen` is only compared. Which summary is rated depends on where the caller's own comment is.
export mutation give(
  user: User,
  edit db: State,
  proposal_id: Text,
  seen: Seen<Wording>,
  verdict: Verdict,
  note: Note = "",
) {
  spec own = (proposal_id, user.id)

  // An answer is taken exactly when it's of the words that are now over the caller's comment, so
  // no role or deadline can stop an objection.
  claim succeeds == facts.is_wording_over(old db, own, seen.value)

  // It's saved as it was given, and counts at once.
  claim if succeeds {
    db.ratings.row(own) is some(saved)
      and saved.verdict == verdict
      and saved.note == (if verdict is :fair or note.is_blank() { "" } else { note })
      and facts.standing(db, own) == (if verdict is :fair { Standing.confirmed } else { :disputed })
  }

  claim facts.others_stand_as_before(old db, db, own)

  wording = access.wording_to_rate(db, user, proposal_id)
  seen.check_unchanged(
    wording,
    message: "That isn't the summary that's over your comment now. Please read it again.",
  )

  // Only an objection has a note.
  saved_note: Note = if is_objection(verdict) and not note.is_blank() { note } else { "" }
  answers.save(edit db, (proposal_id, user.id), Rating { wording, verdict, note: saved_note })
}

export mutation take_back(user: User, edit db: State, proposal_id: Text) {
  spec own = (proposal_id, user.id)
  claim succeeds and facts.standing(db, own) is :unanswered | :unsummarized
  claim not facts.has_objection(db, own)
  claim facts.others_stand_as_before(old db, db, own)

  answers.remove(edit db, (proposal_id, user.id))
}
