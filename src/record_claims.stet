// What the record has to say, in terms of the saved rows. None of this runs.
part of record

spec fn is_true_record(db: State, proposal_id: Text, record: Record) -> Bool {
  summaries = record.summaries
  is_best_first = every i in 1..summaries.size {
    summaries[i - 1].tally.confirmed >= summaries[i].tally.confirmed
  }

  facts.is_tally_on(db, proposal_id, record.tally)
    and lists_each_once(db, proposal_id, summaries)
    and is_best_first
    and every shown in summaries { is_true_summary(db, proposal_id, shown) }
}

spec fn lists_each_once(db: State, proposal_id: Text, summaries: [PublicSummary]) -> Bool {
  summaries.all_distinct(shown => shown.wording.summary_id) and every id: Text {
    db.summaries.has((proposal_id, id)) == any shown in summaries { shown.wording.summary_id == id }
  }
}

spec fn is_true_summary(db: State, proposal_id: Text, shown: PublicSummary) -> Bool {
  key = (proposal_id, shown.wording.summary_id)
  saved = db.summaries.row(key) else return false
  shown.wording.text == saved.text
    and has_history(saved, shown.earlier)
    and facts.is_tally_under(db, key, shown.tally)
    and quotes_each_dispute_once(db, key, shown.disputes)
    and shown.disputes.size == shown.tally.disputed
    and quotes_each_earlier_objection_once(db, key, shown.earlier_objections)
}

pub spec fn has_history(saved: Summary, shown: [EarlierWording]) -> Bool {
  shown.size == saved.earlier.size and every i, past in saved.earlier {
    shown[i] == EarlierWording {
      text: past.text,
      replaced_at: past.replaced_at,
      confirmed: past.confirmed,
      disputed: past.disputed,
    }
  }
}

// The quotes pair off with the disputed comments under this summary, and none is left over.
spec fn quotes_each_dispute_once(db: State, summary: SummaryKey, quotes: [Objection]) -> Bool {
  any keys: List<CommentKey> { are_quotes_of_disputes(db, summary, keys, quotes) }
}

spec fn are_quotes_of_disputes(
  db: State,
  summary: SummaryKey,
  keys: [CommentKey],
  quotes: [Objection],
) -> Bool {
  are_the_disputes = every key: CommentKey {
    keys.has(key) == (facts.is_under(db, key, summary) and facts.standing(db, key) is :disputed)
  }

  are_the_disputes
    and keys.all_distinct(key => key)
    and quotes.size == keys.size
    and every i, key in keys { is_quote_of(db, key, quotes[i]) }
}

// The name, the words, the verdict and the note are all this comment's author's, and the marks are
// from its own redactions.
spec fn is_quote_of(db: State, key: CommentKey, shown: Objection) -> Bool {
  shown.quote == facts.quote(db, key)
    and shown.verdict == db.ratings.row(key)?.verdict
    and shown.handle == facts.handle(db, key)
    and not shown.is_note_taken_down
}

// The same goes for the comments under it whose authors objected to other words.
spec fn quotes_each_earlier_objection_once(
  db: State,
  summary: SummaryKey,
  quotes: [EarlierQuote],
) -> Bool {
  any keys: List<CommentKey> { are_quotes_of_earlier_objections(db, summary, keys, quotes) }
}

spec fn are_quotes_of_earlier_objections(
  db: State,
  summary: SummaryKey,
  keys: [CommentKey],
  quotes: [EarlierQuote],
) -> Bool {
  are_the_objections = every key: CommentKey {
    keys.has(key) == (facts.is_under(db, key, summary) and facts.has_earlier_objection(db, key))
  }

  are_the_objections
    and keys.all_distinct(key => key)
    and quotes.size == keys.size
    and every i, key in keys { is_earlier_quote_of(db, key, quotes[i]) }
}

spec fn is_earlier_quote_of(db: State, key: CommentKey, quote: EarlierQuote) -> Bool {
  is_quote_of(db, key, quote.objection) and quote.objected_to == db.ratings.row(key)?.wording.text
}

spec fn has_every_objection(db: State, proposal_id: Text, record: Record) -> Bool {
  every key: CommentKey {
    if key.0 == proposal_id and facts.has_objection(db, key) {
      any shown in record.summaries { is_quoted_under(db, key, shown) }
    }
  }
}

spec fn is_quoted_under(db: State, key: CommentKey, shown: PublicSummary) -> Bool {
  (any quote in shown.disputes { is_quote_of(db, key, quote) })
    or any quote in shown.earlier_objections { is_earlier_quote_of(db, key, quote) }
}

spec fn adds_up(record: Record) -> Bool {
  record.summaries.sum(shown => shown.tally.confirmed) == record.tally.confirmed
    and record.summaries.sum(shown => shown.tally.disputed) == record.tally.disputed
    and record.summaries.sum(shown => shown.tally.unanswered) == record.tally.unanswered
    and every shown in record.summaries { shown.tally.unsummarized == 0 }
}

// ## Proofs

proof fn true_record_adds_up(db: State, proposal_id: Text, record: Record) {
  claim if db.is_valid() and is_true_record(db, proposal_id, record) { adds_up(record) }

  if not (db.is_valid() and is_true_record(db, proposal_id, record)) { return }
  ids = record.summaries.map(shown => shown.wording.summary_id)
  prove ids.all_distinct(id => id)
  prove every id: Text { db.summaries.has((proposal_id, id)) == ids.has(id) }
  summaries_cover(db, proposal_id, ids, :confirmed)
  summaries_cover(db, proposal_id, ids, :disputed)
  summaries_cover(db, proposal_id, ids, :unanswered)
  prove record.summaries.sum(shown => shown.tally.confirmed)
    == ids.sum(id => facts.count_under(db, (proposal_id, id), :confirmed))
  prove record.summaries.sum(shown => shown.tally.disputed)
    == ids.sum(id => facts.count_under(db, (proposal_id, id), :disputed))
  prove record.summaries.sum(shown => shown.tally.unanswered)
    == ids.sum(id => facts.count_under(db, (proposal_id, id), :unanswered))
}

proof fn true_record_has_every_objection(db: State, proposal_id: Text, record: Record) {
  claim if db.is_valid() and is_true_record(db, proposal_id, record) {
    has_every_objection(db, proposal_id, record)
  }

  if not (db.is_valid() and is_true_record(db, proposal_id, record)) { return }
  prove every key: CommentKey {
    if key.0 == proposal_id and facts.has_objection(db, key) {
      any shown in record.summaries { is_quoted_under(db, key, shown) }
    }
  } by {
    if key.0 == proposal_id and facts.has_objection(db, key) {
      prove every shown in record.summaries {
        if db.placements.row(key) == shown.wording.summary_id { is_quoted_under(db, key, shown) }
      } by {
        true_summary_quotes(db, key, shown)
      }
    }
  }
}

proof fn true_summary_quotes(db: State, key: CommentKey, shown: PublicSummary) {
  require is_true_summary(db, key.0, shown), facts.has_objection(db, key)
  claim if db.placements.row(key) == shown.wording.summary_id { is_quoted_under(db, key, shown) }
}

proof fn summaries_cover(db: State, proposal_id: Text, ids: [Text], kind: Standing) {
  require kind is not :unsummarized, ids.all_distinct(id => id)
  require every id: Text { db.summaries.has((proposal_id, id)) == ids.has(id) }

  claim ids.sum(id => facts.count_under(db, (proposal_id, id), kind))
    == facts.count_on(db, proposal_id, kind)

  lemmas.count_by_groups(
    facts.comments(db),
    ids,
    key => db.placements.row(key),
    key => key.0 == proposal_id and facts.standing(db, key) == kind,
  )
}
