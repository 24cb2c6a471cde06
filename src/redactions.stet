// How a clerk withholds a passage of a comment from the public, and lifts that again.
import calls
import unicode
import server/backend { Tx, User }
import server/private_rows { Private }
import ../share/marks { Reason, Withheld }
import ../share/matching
import ./access
import ./facts
import ./resident_mail { Email }
import ./roles { Role }
import ./state { CommentKey, Redaction, Redactions, State, max_redactions }

export mutation add(
  user: User,
  edit db: State,
  edit tx: Tx,
  proposal_id: Text,
  author_id: Text,
  passage: Text,
  reason: Reason,
) {
  spec before = facts.redactions(old db, (proposal_id, author_id))
  claim changes_only_redactions_of(old db, db, (proposal_id, author_id))

  // It goes after the others, and says truly who made it, when and why.
  claim if succeeds {
    after = facts.redactions(db, (proposal_id, author_id))
    after.size == before.size + 1
      and after[..before.size] == before
      and after.last() is some(added)
      and added.withheld.reason == reason
      and added.clerk_id == user.id
      and added.made_at == tx.now
  }

  key = (proposal_id, author_id)
  words = access.words_for_clerk(db, user, key)
  made = access.redactions(db, user, key)

  // Without the clerk's spacing, a passage is no longer than what it matched.
  withheld = Withheld { passage: unicode.words(passage).join(" "), reason }
  keys = matching.keys_of(withheld.passage)
  if keys.is_empty() { refuse("Enter the passage to withhold.") }
  if made.any(it => matching.keys_of(it.withheld.passage) == keys) {
    refuse("That passage is already withheld from this comment.")
  }

  if not words.quoted([withheld]).has_mark() {
    refuse("That isn't in this comment, its note or its author's name. Only whole words match.")
  }

  added = Redaction { id: tx.new_id(), withheld, clerk_id: user.id, made_at: tx.now }
  redactions = Redactions.of(made + [added]) else fail calls.invalid(
    "A comment can have at most {max_redactions} redactions. Lift one first."
  )
  db.redactions.put(key, Private(author_id, redactions))
  if access.has_public_mark(db, key) { Email.redaction_notice.queue(edit tx, [key]) }
}

fn refuse(why: Str) { fail calls.invalid(why, field: "passage") }

// A redaction is never edited, so its id says just what the clerk saw.
export mutation lift(user: User, edit db: State, proposal_id: Text, author_id: Text, id: Text) {
  spec before = facts.redactions(old db, (proposal_id, author_id))
  claim changes_only_redactions_of(old db, db, (proposal_id, author_id))

  // Any clerk can lift any redaction, and the others stay.
  claim succeeds
    == (user.role >= Role.clerk.rank()
      and (old db).comments.has((proposal_id, author_id))
      and any made in before { made.id == id })
  claim if succeeds {
    facts.redactions(db, (proposal_id, author_id)) == before.filter(made => made.id != id)
  }

  key = (proposal_id, author_id)
  access.words_for_clerk(db, user, key)
  made = access.redactions(db, user, key)
  if not made.any(it => it.id == id) { fail calls.not_found("That redaction is already gone.") }

  remaining: Redactions = made.filter(it => it.id != id)
  if remaining.is_empty() {
    db.redactions.remove(key)
  } else {
    db.redactions.put(key, Private(author_id, remaining))
  }
}

spec fn changes_only_redactions_of(before: State, after: State, own: CommentKey) -> Bool {
  every key: CommentKey {
    facts.all_words(after, key) == facts.all_words(before, key)
      and facts.standing(after, key) == facts.standing(before, key)
      and facts.has_objection(after, key) == facts.has_objection(before, key)
      and (key == own or facts.redactions(after, key) == facts.redactions(before, key))
  }
}
