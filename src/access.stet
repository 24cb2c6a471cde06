// Who may see and do what. Queries and mutations get their rows from these functions, and don't
// test the user themselves.
import calls
import server/backend { User }
import server/private_rows
import ../share/marks { Words }
import ./account
import ./counting
import ./facts
import ./roles { Role }
import ./state { Comment, CommentKey, Proposal, Redaction, State, Summary, SummaryKey, Wording }

pub fn is_clerk(user: User) -> Bool { roles.is_clerk(user.role) }

pub fn check_clerk(user: User) {
  if not is_clerk(user) { fail calls.forbidden("Only the clerk can do that.") }
}

// Anyone may read a proposal.
pub fn proposal(db: State, id: Str) -> Proposal {
  db.proposals.get(id)
    else fail calls.not_found("There's no such proposal. It may have been deleted.")
}

pub fn proposal_for_clerk(db: State, user: User, id: Str) -> ignorable Proposal {
  check_clerk(user)
  proposal(db, id)
}

pub fn summary_for_clerk(db: State, user: User, key: SummaryKey) -> Summary {
  check_clerk(user)
  db.summaries.get(key) else fail calls.not_found("That summary has been deleted.")
}

// ## Comments

const closed = "Comments on this proposal have closed."

// The only way to a comment's words. It gives none if the reader may not see them.
pub fn comment(db: State, reader: User?, key: CommentKey) -> Comment? {
  claim if result is not none {
    facts.has_objection(db, key)
      or (reader is some(user) and (user.id == key.1 or user.role >= Role.clerk.rank()))
  }

  claim if result is some(comment) { comment.text == facts.words(db, key) }

  stored = try db.comments.get(key)
  is_public = db.ratings.get(key)?.verdict is some(:partly_fair | :wrong)
  is_trusted = reader is some(user) and (user.id == key.1 or is_clerk(user))
  if is_public or is_trusted { stored.read(private_rows.read_as(stored.owner)) } else { none }
}

// Its author's name, its words, and the note with their latest answer.
pub fn words(db: State, user: User, key: CommentKey) -> Words? {
  Words {
    author: account.name_of(db, key.1),
    text: (try comment(db, user, key)).text,
    note: db.ratings.get(key)?.note else "",
  }
}

// Gives none to anyone but a clerk.
pub fn redactions(db: State, user: User, key: CommentKey) -> List<Redaction> {
  stored = db.redactions.get(key) else return []
  if is_clerk(user) { stored.read(private_rows.read_as(stored.owner)) else [] } else { [] }
}

// Returns why the user can't send a comment, or none if they can. The page asks this too.
pub fn sending_refusal(user: User, about: Proposal, now: Moment) -> Str? {
  if user.role != Role.resident.rank() { return "Only residents can send comments." }
  if about.is_open(now) { none } else { closed }
}

pub fn comment_to_change(db: State, user: User, proposal_id: Str, now: Moment) -> Comment {
  if not proposal(db, proposal_id).is_open(now) { fail calls.forbidden(closed) }
  comment(db, user, (proposal_id, user.id))
    else fail calls.not_found("You have no comment on this proposal.")
}

pub fn wording_to_rate(db: State, user: User, proposal_id: Str) -> Wording {
  counting.wording_over(db, (proposal_id, user.id))
    else fail calls.forbidden("You can only rate the summary that holds your own comment.")
}
