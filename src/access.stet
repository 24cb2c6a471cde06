// Who may see and do what. Queries and mutations get their rows from these functions, and don't
// test the user themselves.
import calls
import server/backend { User }
import server/private_rows
import ../share/marks { Quote, Words }
import ../share/standing { is_objection }
import ./account
import ./counting
import ./facts
import ./roles { Role }
import ./state {
  Comment, CommentKey, KeptKey, KeptRecord, Proposal, Redaction, State, Summary, SummaryKey,
  Wording,
}

pub fn is_clerk(user: User) -> Bool { roles.is_clerk(user.role) }

pub fn check_clerk(user: User) {
  if not is_clerk(user) { fail calls.forbidden("Only the clerk can do that.") }
}

pub fn is_board_member(user: User) -> Bool { user.role == Role.board_member.rank() }

pub fn check_board_member(user: User) {
  if not is_board_member(user) { fail calls.forbidden("Only a board member can do that.") }
}

// Anyone may read a proposal.
pub fn proposal(db: State, id: Str) -> Proposal {
  db.proposals.get(id)
    else fail calls.not_found("There's no such proposal. It may have been deleted.")
}

pub fn proposal_for_clerk(db: State, user: User, id: Str) -> ignorable Proposal {
  check_clerk(user)
  proposal(db, id)
}

pub fn summary_for_clerk(db: State, user: User, key: SummaryKey) -> Summary {
  check_clerk(user)
  db.summaries.get(key) else fail calls.not_found("That summary has been deleted.")
}

// Anyone may read a kept record.
pub fn kept_record(db: State, key: KeptKey) -> KeptRecord {
  db.kept_records.get(key) else fail calls.not_found("There's no such kept record.")
}

// ## Comments

const closed = "Comments on this proposal have closed."

// A comment as it was typed. It's none for anyone but its author and the clerks.
pub fn comment(db: State, user: User, key: CommentKey) -> Comment? {
  claim if result is not none { user.id == key.1 or user.role >= Role.clerk.rank() }
  claim if result is some(comment) { comment.text == facts.words(db, key) }

  if is_trusted(user, key) { saved_comment(db, key) } else { none }
}

// The same, with its author's name and the note of their latest answer. The board may read these
// too, while the record has a mark on them.
pub fn words(db: State, user: User, key: CommentKey) -> Words? {
  spec is_allowed = user.id == key.1
    or user.role >= Role.clerk.rank()
    or (user.role == Role.board_member.rank() and facts.has_public_mark(db, key))
  claim result == if is_allowed { facts.all_words(db, key) } else { none }

  may_read = is_trusted(user, key) or (is_board_member(user) and has_public_mark(db, key))
  if may_read { saved_words(db, key) } else { none }
}

pub fn words_for_clerk(db: State, user: User, key: CommentKey) -> ignorable Words {
  check_clerk(user)
  words(db, user, key) else fail calls.not_found("That comment has been withdrawn.")
}

// Those words with their marks. Anyone may read this while an objection stands.
pub fn quote(db: State, reader: User?, key: CommentKey) -> Quote? {
  claim if result is not none {
    facts.has_objection(db, key)
      or (reader is some(user) and (user.id == key.1 or user.role >= Role.clerk.rank()))
  }

  claim if result is not none { result == facts.quote(db, key) }

  is_public = is_objection(db.ratings.get(key)?.verdict)
  if not (is_public or (reader is some(user) and is_trusted(user, key))) { return none }
  (try saved_words(db, key)).quoted(saved_redactions(db, key).map(made => made.withheld))
}

pub fn has_public_mark(db: State, key: CommentKey) -> Bool {
  claim result == facts.has_public_mark(db, key)

  quote(db, none, key) is some(public) and public.has_mark()
}

// What the board asks for a comment by, which is the id of its oldest redaction. Its author's id
// would tie a withheld name to their other objections.
pub fn handle(db: State, key: CommentKey) -> Text? {
  claim result == facts.redactions(db, key).first()?.id

  saved_redactions(db, key).first()?.id
}

pub fn redactions(db: State, user: User, key: CommentKey) -> List<Redaction> {
  claim result.is_empty() or user.role >= Role.clerk.rank()

  if is_clerk(user) { saved_redactions(db, key) } else { [] }
}

fn is_trusted(user: User, key: CommentKey) -> Bool { user.id == key.1 or is_clerk(user) }

fn saved_comment(db: State, key: CommentKey) -> Comment? {
  stored = try db.comments.get(key)
  stored.read(private_rows.read_as(stored.owner))
}

fn saved_words(db: State, key: CommentKey) -> Words? {
  Words {
    author: account.name_of(db, key.1),
    text: (try saved_comment(db, key)).text,
    note: db.ratings.get(key)?.note else "",
  }
}

fn saved_redactions(db: State, key: CommentKey) -> List<Redaction> {
  stored = db.redactions.get(key) else return []
  stored.read(private_rows.read_as(stored.owner)) else panic("it's read as its owner")
}

// Returns why the user can't send a comment, or none if they can. The page asks this too.
pub fn sending_refusal(user: User, about: Proposal, now: Moment) -> Str? {
  if user.role != Role.resident.rank() { return "Only residents can send comments." }
  if about.is_open(now) { none } else { closed }
}

pub fn comment_to_change(db: State, user: User, proposal_id: Str, now: Moment) -> Comment {
  if not proposal(db, proposal_id).is_open(now) { fail calls.forbidden(closed) }
  comment(db, user, (proposal_id, user.id))
    else fail calls.not_found("You have no comment on this proposal.")
}

pub fn wording_to_rate(db: State, user: User, proposal_id: Str) -> Wording {
  counting.wording_over(db, (proposal_id, user.id))
    else fail calls.forbidden("You can only rate the summary that holds your own comment.")
}
