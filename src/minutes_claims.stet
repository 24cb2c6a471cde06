// What a kept record has to save and to say, in terms of the saved rows. None of this runs.
part of minutes

// ## What's saved

// It has the proposal's words, its counts, and each of its summaries once, as they're saved now.
spec fn is_true_keeping(db: State, proposal_id: Text, kept: KeptRecord) -> Bool {
  lists_each_once = kept.summaries.all_distinct(it => it.id) and every id: Text {
    db.summaries.has((proposal_id, id)) == any it in kept.summaries { it.id == id }
  }

  db.proposals.row(proposal_id)?.title == kept.title
    and db.proposals.row(proposal_id)?.description == kept.description
    and facts.is_tally_on(db, proposal_id, kept.tally)
    and lists_each_once
    and every it in kept.summaries {
      db.summaries.row((proposal_id, it.id)) == it.summary
        and facts.is_tally_under(db, (proposal_id, it.id), it.tally)
    }
}

// Where today's record quotes this comment, if it does.
spec fn place_today(db: State, key: CommentKey) -> KeptObjection? {
  if not facts.has_objection(db, key) { return none }
  KeptObjection {
    summary_id: try db.placements.row(key),
    is_earlier: facts.has_earlier_objection(db, key),
  }
}

// Each standing objection has gained its place on this record, and nothing else has changed.
spec fn adds_the_objections(before: State, after: State, record_key: KeptKey) -> Bool {
  every key: KeptObjectionKey {
    place = if (key.0, key.2) == record_key { place_today(before, (key.0, key.1)) } else { none }
    after.kept_objections.row(key)
      == if place is none { before.kept_objections.row(key) } else { place }
  }
}

// ## What's sent

spec fn is_true_showing(db: State, key: KeptKey, shown: ShownRecord) -> Bool {
  kept = db.kept_records.row(key) else return false
  shown.kept_at == kept.kept_at
    and shown.title == kept.title
    and shown.description == kept.description
    and shown.tally == kept.tally
    and shown.summaries.size == kept.summaries.size
    and every i, it in kept.summaries { is_true_summary(db, key, it, shown.summaries[i].summary) }
}

spec fn is_true_summary(db: State, key: KeptKey, kept: KeptSummary, shown: PublicSummary) -> Bool {
  has_its_disputes = any keys: List<KeptObjectionKey> {
    are_its_disputes(db, key, kept.id, keys, shown.disputes)
  }

  has_its_earlier_objections = any keys: List<KeptObjectionKey> {
    are_its_earlier_objections(db, key, kept.id, keys, shown.earlier_objections)
  }

  shown.wording.text == kept.summary.text
    and record.has_history(kept.summary, shown.earlier)
    and shown.tally == kept.tally
    and has_its_disputes
    and has_its_earlier_objections
}

spec fn are_its_disputes(
  db: State,
  key: KeptKey,
  summary_id: Text,
  keys: [KeptObjectionKey],
  quotes: [Objection],
) -> Bool {
  are_kept_at(db, key, summary_id, false, keys)
    and quotes.size == keys.size
    and every i, it in keys { is_kept_quote_of(db, it, quotes[i]) }
}

spec fn are_its_earlier_objections(
  db: State,
  key: KeptKey,
  summary_id: Text,
  keys: [KeptObjectionKey],
  quotes: [EarlierQuote],
) -> Bool {
  are_kept_at(db, key, summary_id, true, keys)
    and quotes.size == keys.size
    and every i, it in keys {
      is_kept_quote_of(db, it, quotes[i].objection)
        and quotes[i].objected_to == facts.kept_as(db, it)?.objected_to
    }
}

// Whether these are the objections that have this place on this record, once each.
spec fn are_kept_at(
  db: State,
  key: KeptKey,
  summary_id: Text,
  is_earlier: Bool,
  keys: [KeptObjectionKey],
) -> Bool {
  keys.all_distinct(it => it) and every it: KeptObjectionKey {
    keys.has(it)
      == ((it.0, it.2) == key
        and db.kept_objections.row(it) is some(kept)
        and kept.summary_id == summary_id
        and kept.is_earlier == is_earlier)
  }
}

// It has its author's name and comment as they're public today, and the answer that was kept. So it
// has today's note if that's the kept one, and otherwise none.
spec fn is_kept_quote_of(db: State, key: KeptObjectionKey, shown: Objection) -> Bool {
  comment = (key.0, key.1)
  (some(kept), some(today)) = (facts.kept_as(db, key), facts.quote(db, comment)) else return false
  has_its_note = (kept.note == db.ratings.row(comment)?.note and shown.quote.note == today.note)
    or (kept.note == "" and shown.quote.note == (Marked { start: "" }))

  facts.has_objection(db, comment)
    and shown.quote.author == today.author
    and shown.quote.text == today.text
    and has_its_note
    and shown.is_note_taken_down == kept.is_note_taken_down
    and shown.verdict == kept.verdict
    and shown.handle == if facts.has_mark(shown.quote) { facts.handle(db, comment) } else { none }
}

// Whatever was kept, each quote is of a standing objection, with the marks that it has today. So
// none has a note that's been replaced.
spec fn quotes_only_what_is_public(db: State, shown: PublicSummary) -> Bool {
  (every it in shown.disputes { is_public(db, it) })
    and every it in shown.earlier_objections { is_public(db, it.objection) }
}

spec fn is_public(db: State, shown: Objection) -> Bool {
  any key: CommentKey { has_only_public_words_of(db, key, shown.quote) }
}

spec fn has_only_public_words_of(db: State, key: CommentKey, shown: Quote) -> Bool {
  today = facts.quote(db, key) else return false
  facts.has_objection(db, key)
    and shown.author == today.author
    and shown.text == today.text
    and (shown.note == today.note or shown.note == (Marked { start: "" }))
}
