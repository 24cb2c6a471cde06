// What anyone is sent of a kept record. Its objectors' names and words come from today's rows.
part of minutes

pub data Listed { key id: Text, kept_at: Moment }

// `ended` is how many of its objections are left out, since their authors have ended them.
pub data ShownSummary { summary: PublicSummary, ended: Size }

pub data ShownRecord {
  kept_at: Moment,
  title: Text,
  description: Text,
  tally: Tally,
  summaries: List<ShownSummary>,
}

// Gives the oldest first.
export query list(db: State, proposal_id: Text) -> List<Listed> by anyone {
  claim if succeeds {
    every id: Text {
      db.kept_records.has((proposal_id, id)) == any it in result { it.id == id }
    }
  }

  claim if succeeds {
    every it in result {
      db.kept_records.row((proposal_id, it.id))?.kept_at == it.kept_at
    }
  }

  _ = access.proposal(db, proposal_id)
  rows = db.kept_records.all().under(proposal_id).to_list()
  rows.map(((key, kept)) => Listed { id: key.1, kept_at: kept.kept_at })
}

// This takes no user, so every reader is sent the same.
export query get(db: State, proposal_id: Text, id: Text) -> ShownRecord by anyone {
  claim succeeds == db.kept_records.has((proposal_id, id))
  claim if succeeds { is_true_showing(db, (proposal_id, id), result) }

  // Keeping a record is no way round an author who ends an objection, or a clerk who redacts it.
  claim if succeeds {
    every it in result.summaries { quotes_only_what_is_public(db, it.summary) }
  }

  KeptRecord { kept_at, title, description, tally, summaries } =
    access.kept_record(db, (proposal_id, id))
  ShownRecord {
    kept_at,
    title,
    description,
    tally,
    summaries: summaries.map(kept => shown_summary(db, (proposal_id, id), kept)),
  }
}

fn shown_summary(db: State, key: KeptKey, kept: KeptSummary) -> ShownSummary {
  claim is_true_summary(db, key, kept, result.summary)
  claim quotes_only_what_is_public(db, result.summary)

  (disputing, objected_earlier) =
    (objectors(db, key, kept.id, false), objectors(db, key, kept.id, true))
  ShownSummary {
    summary: PublicSummary {
      wording: kept.summary.wording(kept.id),
      earlier: kept.summary.earlier.map(record.earlier_wording),
      tally: kept.tally,
      disputes: disputing.map(it => shown_objection(db, it)),
      earlier_objections: objected_earlier.map(it => EarlierQuote {
        objected_to: answer_when_kept_at(db, it).objected_to,
        objection: shown_objection(db, it),
      }),
    },
    ended: kept.objection_count - disputing.size - objected_earlier.size,
  }
}

fn objectors(
  db: State,
  key: KeptKey,
  summary_id: Text,
  is_earlier: Bool,
) -> List<KeptObjectionKey> {
  claim are_kept_at(db, key, summary_id, is_earlier, result)

  db.kept_objections.all_with_key(it => it.place, (key.0, key.1, summary_id, is_earlier)).keys()
}

fn shown_objection(db: State, key: KeptObjectionKey) -> Objection {
  claim is_kept_quote_of(db, key, result)

  comment: CommentKey = (key.0, key.1)
  answer = answer_when_kept_at(db, key)
  Quote { author, text, note } = take record.public_quote(db, comment)
  quote = Quote {
    author,
    text,
    note: if answer.note is :same { note } else { Marked { start: "" } },
  }

  handle = record.handle_for(db, comment, quote)
  Objection {
    quote,
    verdict: answer.verdict,
    handle,
    is_note_taken_down: answer.note is :taken_down,
  }
}

fn answer_when_kept_at(db: State, key: KeptObjectionKey) -> KeptAnswer {
  kept = db.kept_objections.get(key) else panic("its key was just listed")
  kept.answer_when_kept(record.rating_at(db, (key.0, key.1)))
}
