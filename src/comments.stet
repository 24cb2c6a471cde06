// A resident's own comment on a proposal. No export here takes an author, so a caller has no way to
// name someone else's.
import calls { Edit, Seen }
import server/backend { Now, User }
import server/private_rows { Private }
import ../share/marks { Quote }
import ../share/standing { Standing, Verdict }
import ./access
import ./answers
import ./counting { Answer, EarlierObjection }
import ./facts
import ./roles { Role }
import ./state { Comment, CommentKey, State, Wording }

pub type CommentText = state.CommentText

// `rated_before` is the summary that they last rated, if it read differently from this one.
// `redacted` is what the public sees, or would if they objected, if that has any marks.
pub data OwnComment {
  text: CommentText,
  written_at: Moment,
  summary: Wording?,
  answer: Answer?,
  earlier_objection: EarlierObjection?,
  set_aside: Verdict?,
  rated_before: Text?,
  redacted: Quote?,
}

// `refusal` says why they can't send a comment, if they can't.
pub data Participation { comment: OwnComment?, refusal: Text? }

pub data OwnStanding { key proposal_id: Text, title: Text, standing: Standing }

// Where each of the user's comments stands. A visitor has none.
export query standings(user: User?, db: State) -> List<OwnStanding> by anyone {
  author_id = user?.id else return []
  db.proposals.all().keys().filter(id => db.comments.has((id, author_id))).map(id => OwnStanding {
    proposal_id: id,
    title: access.proposal(db, id).title,
    standing: counting.standing_at(db, (id, author_id)),
  })
}

export query mine(user: User, db: State, now: Now, proposal_id: Text) -> Participation {
  claim succeeds == db.proposals.has(proposal_id)

  // They're shown their own words, and the very wording that `ratings.give` accepts.
  claim if succeeds {
    result.comment?.text == facts.words(db, (proposal_id, user.id))
  }

  claim if succeeds and result.comment is some(shown) {
    every wording: Wording {
      (shown.summary == wording) == facts.is_wording_over(db, (proposal_id, user.id), wording)
    }
  }

  // They're shown their verdict for as long as it counts, or a clerk could make it count again.
  claim if succeeds and result.comment is some(shown) {
    own = (proposal_id, user.id)
    does_count = facts.standing(db, own) is :confirmed | :disputed
    verdict = facts.uncleared_verdict(db, own)
    (shown.answer?.verdict, shown.set_aside)
      == if does_count { (verdict, none) } else { (none, verdict) }
  }

  // They're shown an earlier objection for exactly as long as it's public.
  claim if succeeds and result.comment is some(shown) {
    (shown.earlier_objection is not none) == facts.has_earlier_objection(db, (proposal_id, user.id))
  }

  // They're shown every mark that's in their words, whether or not those are public.
  claim if succeeds and result.comment is some(shown) {
    quote = facts.quote(db, (proposal_id, user.id))
    shown.redacted == if quote is some(marked) and facts.has_mark(marked) { quote } else { none }
  }

  proposal = access.proposal(db, proposal_id)
  Participation {
    comment: own_comment(db, user, proposal_id),
    refusal: access.sending_refusal(user, proposal, now).map(reason => Text(reason)),
  }
}

fn own_comment(db: State, user: User, proposal_id: Str) -> OwnComment? {
  key: CommentKey = (proposal_id, user.id)
  comment = try access.comment(db, user, key)
  summary = counting.wording_over(db, key)
  last_rated = db.ratings.get(key)?.wording.text
  quote = try access.quote(db, user, key)
  OwnComment {
    rated_before: if last_rated != summary?.text { last_rated } else { none },
    text: comment.text,
    written_at: comment.written_at,
    summary,
    answer: counting.answer_at(db, key),
    earlier_objection: counting.earlier_objection_at(db, key),
    set_aside: counting.set_aside_at(db, key),
    redacted: if quote.has_mark() { quote } else { none },
  }
}

export mutation send(user: User, edit db: State, now: Now, proposal_id: Text, text: CommentText) {
  spec own = (proposal_id, user.id)

  // No resident's first comment is turned away before the deadline.
  claim succeeds
    == (user.role == Role.resident.rank()
      and not (old db).comments.has(own)
      and (old db).proposals.row(proposal_id) is some(about)
      and now < about.closes_at)
  claim if succeeds {
    facts.words(db, own) == text and facts.standing(db, own) is :unsummarized
  }

  claim facts.others_stand_as_before(old db, db, own)

  proposal = access.proposal(db, proposal_id)
  if access.sending_refusal(user, proposal, now) is some(reason) { fail calls.forbidden(reason) }

  key = (proposal_id, user.id)
  if db.comments.has(key) {
    fail calls.invalid("You've already commented on this proposal. You can change that comment.")
  }

  save(edit db, key, Comment { text, written_at: now })
}

export mutation change(
  user: User,
  edit db: State,
  now: Now,
  proposal_id: Text,
  typed: Edit<CommentText>,
) -> CommentText {
  claim if succeeds { facts.words(db, (proposal_id, user.id)) == result }
  claim facts.others_stand_as_before(old db, db, (proposal_id, user.id))
  claim identical(db.redactions, (old db).redactions)

  // Saving a comment is never taken for an answer.
  claim db.ratings.row((proposal_id, user.id)) is none or identical(db.ratings, (old db).ratings)

  saved = access.comment_to_change(db, user, proposal_id, now)
  text = typed.over(saved.text)
  if text != saved.text {
    save(edit db, (proposal_id, user.id), Comment { text, written_at: now })
  }

  text
}

export mutation withdraw(
  user: User,
  edit db: State,
  now: Now,
  proposal_id: Text,
  seen: Seen<CommentText>,
) {
  claim if succeeds { not db.comments.has((proposal_id, user.id)) }

  seen.check_unchanged(access.comment_to_change(db, user, proposal_id, now).text)
  remove(edit db, (proposal_id, user.id))
  db.redactions.remove((proposal_id, user.id))
}

// New words start afresh, with nothing left over from any that they replace but the redactions.
fn save(edit db: State, key: CommentKey, comment: Comment) {
  remove(edit db, key)
  db.comments.insert(key, Private(key.1, comment))
}

fn remove(edit db: State, key: CommentKey) {
  db.comments.remove(key)
  db.placements.remove(key)
  answers.remove(edit db, key)
}
