// How a clerk withholds a passage of a comment from the public, and lifts that again.
import calls
import unicode
import server/backend { Tx, User }
import server/private_rows { Private }
import ../share/marks { Reason, Withheld }
import ../share/matching
import ./access
import ./redaction_mail
import ./state { CommentKey, Redaction, Redactions, State, max_redactions }

export mutation add(
  user: User,
  edit db: State,
  edit tx: Tx,
  proposal_id: Text,
  author_id: Text,
  passage: Text,
  reason: Reason,
) {
  access.check_clerk(user)
  key = (proposal_id, author_id)
  words = access.words(db, user, key) else fail calls.not_found("That comment has been withdrawn.")
  made = access.redactions(db, user, key)

  // Without the clerk's spacing, a passage is no longer than what it matched.
  withheld = Withheld { passage: unicode.words(passage).join(" "), reason }
  keys = matching.keys_of(withheld.passage)
  if keys.is_empty() { refuse("Enter the passage to withhold.") }
  if made.any(it => matching.keys_of(it.withheld.passage) == keys) {
    refuse("That passage is already withheld from this comment.")
  }

  if not words.quoted([withheld]).has_mark() {
    refuse("That isn't in this comment, its note or its author's name. Only whole words match.")
  }

  added = Redaction { id: tx.new_id(), withheld, clerk_id: user.id, made_at: tx.now }
  redactions = Redactions.of(made + [added]) else fail calls.invalid(
    "A comment can have at most {max_redactions} redactions. Lift one first."
  )
  db.redactions.put(key, Private(author_id, redactions))
  if access.has_public_mark(db, key) { redaction_mail.tell(edit tx, key) }
}

fn refuse(why: Str) { fail calls.invalid(why, field: "passage") }

// A redaction is never edited, so its id says just what the clerk saw.
export mutation lift(user: User, edit db: State, proposal_id: Text, author_id: Text, id: Text) {
  access.check_clerk(user)
  key = (proposal_id, author_id)
  made = access.redactions(db, user, key)
  if not made.any(it => it.id == id) { fail calls.not_found("That redaction is already gone.") }

  kept: Redactions = made.filter(it => it.id != id)
  if kept.is_empty() {
    db.redactions.remove(key)
  } else {
    db.redactions.put(key, Private(author_id, kept))
  }
}
