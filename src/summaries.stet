// How a clerk writes summaries, and puts comments under them.
import calls { Edit, Seen }
import unicode
import server/backend { Tx, User }
import ../share/tally { Tally }
import ./access
import ./counting
import ./facts
import ./resident_mail { Email }
import ./state { CommentKey, PastWording, State, Summary, SummaryKey }

pub type SummaryText = state.SummaryText
pub type Wording = state.Wording

// A comment as the clerk saw it when they picked it. If its author has changed it since, or another
// clerk has moved it, the clerk has to look again.
pub data Pick { author_id: Text, written_at: Moment, summary_id: Text? }

// Writes a summary over the picked comments. If they come from another summary, that splits it.
export mutation add(
  user: User,
  edit db: State,
  edit tx: Tx,
  proposal_id: Text,
  picks: Seen<List<Pick>>,
  text: SummaryText,
) -> Wording {
  // The picked comments go under the new words, and no other moves.
  claim if succeeds {
    result.text == text and db.summaries.row((proposal_id, result.summary_id))?.text == text
  }

  claim if succeeds {
    moves_just_the_picked(old db, db, proposal_id, picks.value, result.summary_id)
  }

  access.proposal_for_clerk(db, user, proposal_id)
  keys = picked_keys(db, user, proposal_id, picks)
  (id, summary) = (tx.new_id(), Summary { text })

  // Ratings outlive a deleted summary, and must never be taken for this one's.
  if db.ratings.count_by(it => it.summary, (proposal_id, id)) > 0 { panic("ids aren't reused") }
  db.summaries.insert((proposal_id, id), summary)
  place(edit db, keys, id)
  Email.rating_request.queue(edit tx, keys)
  summary.wording(id)
}

export mutation move_under(
  user: User,
  edit db: State,
  edit tx: Tx,
  proposal_id: Text,
  picks: Seen<List<Pick>>,
  target: Seen<Wording>,
) {
  claim if succeeds {
    moves_just_the_picked(old db, db, proposal_id, picks.value, target.value.summary_id)
  }

  id = target.value.summary_id
  target.check_unchanged(access.summary_for_clerk(db, user, (proposal_id, id)).wording(id))
  keys = picked_keys(db, user, proposal_id, picks).filter(key => db.placements.get(key) != id)
  place(edit db, keys, id)
  Email.rating_request.queue(edit tx, keys)
}

export mutation reword(
  user: User,
  edit db: State,
  edit tx: Tx,
  proposal_id: Text,
  id: Text,
  typed: Edit<SummaryText>,
) -> SummaryText {
  // The clerk is told what's saved, and answers are lost only under words that have changed.
  claim if succeeds { db.summaries.row((proposal_id, id))?.text == result }
  claim every comment: CommentKey {
    is_reworded = facts.is_under(old db, comment, (proposal_id, id))
      and db.summaries.row((proposal_id, id))?.text
        != (old db).summaries.row((proposal_id, id))?.text
    is_reworded or facts.standing(db, comment) == facts.standing(old db, comment)
  }

  saved = access.summary_for_clerk(db, user, (proposal_id, id))
  text = typed.over(saved.text)

  // A stray space isn't a new wording, and mustn't cost anyone their answer.
  if words_of(text) == words_of(saved.text) { return saved.text }

  replace_wording(edit db, (proposal_id, id), text, tx.now)
  Email.rating_request.queue(edit tx, counting.comments_under(db, (proposal_id, id)))
  text
}

// Pasted text often has no-break spaces, and zero-width ones, which don't part words.
fn words_of(text: Str) -> List<Text> {
  var visible = ""
  for c in text.chars {
    if c is not '\u{200b}'..='\u{200d}' | '\u{2060}' | '\u{feff}' { visible.push_char(c) }
  }

  unicode.words(visible).map(word => Text(word))
}

fn replace_wording(edit db: State, key: SummaryKey, text: SummaryText, now: Moment) {
  // Everyone under this summary is now unanswered, and nobody under another is affected. Of those
  // who were unanswered before, that takes valid rows, where no rating names the next wording.
  claim every comment: CommentKey {
    if comment.0 != key.0 or db.placements.row(comment) != key.1 {
      counting.standing_at(db, comment) == counting.standing_at(old db, comment)
    } else if (old db).is_valid() or counting.standing_at(old db, comment) is not :unanswered {
      counting.standing_at(db, comment) is :unanswered
    }
  }

  // The wording that's replaced is kept with its counts as they stood.
  claim db.summaries.row(key) is some(saved)
    and saved.text == text
    and saved.earlier.last() is some(past)
    and past.replaced_at == now
    and if (old db).is_valid() {
      past.confirmed == facts.count_under(old db, key, :confirmed)
        and past.disputed == facts.count_under(old db, key, :disputed)
    }

  var summary = db.summaries.get(key) else panic("the caller has just found it")
  Tally { confirmed, disputed, .. } = counting.tally_of(db, counting.comments_under(db, key))
  summary.earlier.push(PastWording { text: summary.text, replaced_at: now, confirmed, disputed })
  summary.text = text
  db.summaries.put(key, summary)
}

export mutation delete(user: User, edit db: State, proposal_id: Text, seen: Seen<Wording>) {
  id = seen.value.summary_id
  seen.check_unchanged(access.summary_for_clerk(db, user, (proposal_id, id)).wording(id))
  if db.placements.count_by(it => it.summary, (proposal_id, id)) > 0 {
    fail calls.invalid("Move its comments under another summary first.")
  }

  db.summaries.remove((proposal_id, id))
}

fn picked_keys(
  db: State,
  user: User,
  proposal_id: Str,
  picks: Seen<List<Pick>>,
) -> List<CommentKey> {
  claim if succeeds {
    every key: CommentKey {
      result.has(key)
        == (key.0 == proposal_id and any picked in picks.value { picked.author_id == key.1 })
    }
  }

  if picks.value.is_empty() { fail calls.invalid("Choose at least one comment.") }
  keys: List<CommentKey> = picks.value.map(picked => (Text(proposal_id), picked.author_id))
  picks.check_unchanged(
    keys.filter_map(key => pick(db, user, key)),
    message: "One of those comments has just been changed, moved or withdrawn. Choose them again.",
  )

  keys
}

pub fn pick(db: State, user: User, key: CommentKey) -> Pick? {
  comment = try access.comment(db, user, key)
  Pick { author_id: key.1, written_at: comment.written_at, summary_id: db.placements.get(key) }
}

fn place(edit db: State, keys: [CommentKey], summary_id: Str) {
  claim every key: CommentKey {
    if keys.has(key) {
      db.placements.row(key) == summary_id
    } else {
      db.placements.row(key) == (old db).placements.row(key)
    }
  }

  for key in keys {
    invariant every other: CommentKey {
      if (old db).placements.has(other) { db.placements.has(other) }
    }

    db.placements.put(key, summary_id)
  }
}

spec fn moves_just_the_picked(
  before: State,
  after: State,
  proposal_id: Text,
  picks: [Pick],
  summary_id: Text,
) -> Bool {
  every key: CommentKey {
    is_picked = key.0 == proposal_id and any picked in picks { picked.author_id == key.1 }
    after.placements.row(key)
      == if is_picked { some(summary_id) } else { before.placements.row(key) }
  }
}
