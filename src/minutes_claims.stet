// What a kept record has to save and to say, in terms of the saved rows. None of this runs.
part of minutes

// ## What's saved

// It has the proposal's words, its counts, and each of its summaries once, as they're saved now.
spec fn is_true_keeping(db: State, proposal_id: Text, kept: KeptRecord) -> Bool {
  lists_each_once = kept.summaries.all_distinct(it => it.id) and every id: Text {
    db.summaries.has((proposal_id, id)) == any it in kept.summaries { it.id == id }
  }

  db.proposals.row(proposal_id)?.title == kept.title
    and db.proposals.row(proposal_id)?.description == kept.description
    and facts.is_tally_on(db, proposal_id, kept.tally)
    and lists_each_once
    and every it in kept.summaries {
      db.summaries.row((proposal_id, it.id)) == it.summary
        and facts.is_tally_under(db, (proposal_id, it.id), it.tally)
    }
}

// Where today's record quotes this comment, if it does.
spec fn place_today(db: State, key: CommentKey) -> KeptObjection? {
  if not facts.has_objection(db, key) { return none }
  KeptObjection {
    summary_id: try db.placements.row(key),
    is_earlier: facts.has_earlier_objection(db, key),
  }
}

// Each standing objection has gained its place on this record, and nothing else has changed.
spec fn adds_the_objections(before: State, after: State, record_key: KeptKey) -> Bool {
  every key: KeptObjectionKey {
    place = if (key.0, key.2) == record_key { place_today(before, (key.0, key.1)) } else { none }
    after.kept_objections.row(key)
      == if place is none { before.kept_objections.row(key) } else { place }
  }
}

// ## What's sent

spec fn is_true_showing(db: State, key: KeptKey, shown: ShownRecord) -> Bool {
  kept = db.kept_records.row(key) else return false
  shown.kept_at == kept.kept_at
    and shown.title == kept.title
    and shown.description == kept.description
    and shown.tally == kept.tally
    and shown.summaries.size == kept.summaries.size
    and every i, it in kept.summaries { is_true_summary(db, key, it, shown.summaries[i].summary) }
}

spec fn is_true_summary(db: State, key: KeptKey, kept: KeptSummary, shown: PublicSummary) -> Bool {
  has_its_disputes = any keys: List<CommentKey> {
    are_its_disputes(db, key, kept.id, keys, shown.disputes)
  }

  has_its_earlier_objections = any keys: List<CommentKey> {
    are_its_earlier_objections(db, key, kept.id, keys, shown.earlier_objections)
  }

  shown.wording.text == kept.summary.text
    and record.has_history(kept.summary, shown.earlier)
    and shown.tally == kept.tally
    and has_its_disputes
    and has_its_earlier_objections
}

spec fn are_its_disputes(
  db: State,
  key: KeptKey,
  summary_id: Text,
  keys: [CommentKey],
  quotes: [Objection],
) -> Bool {
  are_kept_at(db, key, KeptObjection { summary_id, is_earlier: false }, keys)
    and quotes.size == keys.size
    and every i, comment in keys { record.is_quote_of(db, comment, quotes[i]) }
}

spec fn are_its_earlier_objections(
  db: State,
  key: KeptKey,
  summary_id: Text,
  keys: [CommentKey],
  quotes: [EarlierQuote],
) -> Bool {
  are_kept_at(db, key, KeptObjection { summary_id, is_earlier: true }, keys)
    and quotes.size == keys.size
    and every i, comment in keys { record.is_earlier_quote_of(db, comment, quotes[i]) }
}

// Whether these are the comments that have this place on this record, once each.
spec fn are_kept_at(db: State, key: KeptKey, place: KeptObjection, keys: [CommentKey]) -> Bool {
  keys.all_distinct(comment => comment) and every comment: CommentKey {
    keys.has(comment)
      == (comment.0 == key.0 and db.kept_objections.row((key.0, comment.1, key.1)) == place)
  }
}

// Whatever was kept, each quote is of a standing objection, with the marks that it has today.
spec fn quotes_only_what_is_public(db: State, shown: PublicSummary) -> Bool {
  (every it in shown.disputes { is_public(db, it) })
    and every it in shown.earlier_objections { is_public(db, it.objection) }
}

spec fn is_public(db: State, shown: Objection) -> Bool {
  any key: CommentKey {
    facts.has_objection(db, key) and record.is_quote_of(db, key, shown)
  }
}
