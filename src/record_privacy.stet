// Proves that the record gives away nothing but its counts and its objections. None of this runs.
part of record

type Outcome = replied(Record) | refused(CallError) | failed(error.Error)

fn outcome_of(db: State, proposal_id: Text) -> Outcome {
  record = get(db, proposal_id) catch failure {
    match failure {
      CallError(refusal) => return :refused(refusal)
      error.Error(fault) => return :failed(fault)
    }
  }

  :replied(record)
}

// Two sets of rows give the very same record, or the same refusal, however they differ in secret.
pub proof fn record_keeps_secrets(a: State, b: State, proposal_id: Text) {
  require a.is_valid(), b.is_valid(), differ_only_in_secret(a, b)

  claim if outcome_of(a, proposal_id) returns first and outcome_of(b, proposal_id) returns second {
    identical(first, second)
  }

  same_summaries(a, b, proposal_id)
}

// What this leaves free is secret: who confirmed and who didn't, every "fair" that no longer
// counts, the name, the words and the redactions of any comment whose author has no objection
// standing, and whatever is under a mark.
pub spec fn differ_only_in_secret(a: State, b: State) -> Bool {
  same_counts = every kind: Standing {
    (every id: Text { facts.count_on(a, id, kind) == facts.count_on(b, id, kind) })
      and every key: SummaryKey {
        facts.count_under(a, key, kind) == facts.count_under(b, key, kind)
      }
  }

  same_objections = every key: CommentKey {
    if facts.has_objection(a, key) or facts.has_objection(b, key) {
      a.ratings.row(key)?.wording == b.ratings.row(key)?.wording
        and a.ratings.row(key)?.verdict == b.ratings.row(key)?.verdict
        and facts.quote(a, key) == facts.quote(b, key)
        and facts.handle(a, key) == facts.handle(b, key)
    }
  }

  identical(a.proposals, b.proposals)
    and identical(a.summaries, b.summaries)
    and identical(a.placements, b.placements)
    and same_counts
    and same_objections
}

// ## Proofs

proof fn same_objection(a: State, b: State, key: CommentKey) {
  require differ_only_in_secret(a, b)
  claim if objection(a, key) returns x and objection(b, key) returns y { identical(x, y) }
  claim if earlier_quote(a, key) returns x and earlier_quote(b, key) returns y { identical(x, y) }
}

proof fn same_objectors(a: State, b: State, summary: SummaryKey) {
  require differ_only_in_secret(a, b)
  claim if disputers(a, summary) returns x and disputers(b, summary) returns y { identical(x, y) }
  claim if earlier_objectors(a, summary) returns x and earlier_objectors(b, summary) returns y {
    identical(x, y)
  }

  held = counting.comments_under(a, summary)
  prove identical(held, counting.comments_under(b, summary))
  prove every key in held {
    (facts.standing(a, key) == :disputed) == (facts.standing(b, key) == :disputed)
      and facts.has_earlier_objection(a, key) == facts.has_earlier_objection(b, key)
  }

  prove held.filter(key => facts.standing(a, key) == :disputed)
    == held.filter(key => facts.standing(b, key) == :disputed)
  prove held.filter(key => facts.has_earlier_objection(a, key))
    == held.filter(key => facts.has_earlier_objection(b, key))
}

proof fn same_summary(a: State, b: State, key: SummaryKey, summary: Summary) {
  require a.is_valid(), b.is_valid(), differ_only_in_secret(a, b), a.summaries.row(key) == summary
  claim if public_summary(a, key, summary) returns x and public_summary(b, key, summary) returns y {
    identical(x, y)
  }

  if public_summary(a, key, summary) returns x and public_summary(b, key, summary) returns y {
    same_objectors(a, b, key)
    prove every i, comment in disputers(a, key) { identical(x.disputes[i], y.disputes[i]) } by {
      same_objection(a, b, comment)
    }

    prove every i, comment in earlier_objectors(a, key) {
      identical(x.earlier_objections[i], y.earlier_objections[i])
    } by {
      same_objection(a, b, comment)
    }
  }
}

proof fn same_summaries(a: State, b: State, proposal_id: Text) {
  require a.is_valid(), b.is_valid(), differ_only_in_secret(a, b)
  claim if public_summaries(a, proposal_id) returns x
      and public_summaries(b, proposal_id) returns y {
    identical(x, y)
  }

  if public_summaries(a, proposal_id) returns x and public_summaries(b, proposal_id) returns y {
    rows = counting.summaries_on(a, proposal_id)
    prove identical(rows, counting.summaries_on(b, proposal_id))
    prove every i, row in rows { identical(x[i], y[i]) } by { same_summary(a, b, row.0, row.1) }
  }
}
