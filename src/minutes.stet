// The records that a clerk keeps for the minutes, each as it stood at one moment.
part minutes_claims

import calls
import server/backend { Tx, User }
import ../share/marks { Marked, Quote }
import ../share/standing { is_objection }
import ../share/tally { Tally }
import ./access
import ./counting
import ./facts
import ./record { EarlierQuote, Objection, PublicSummary }
import ./roles { Role }
import ./state {
  CommentKey, KeptAnswer, KeptKey, KeptObjection, KeptObjectionKey, KeptRecord, KeptSummary, State,
  max_kept_records,
}

pub data Listed { key id: Text, kept_at: Moment }

// `ended` is how many of its objections are left out, since their authors have ended them.
pub data ShownSummary { summary: PublicSummary, ended: Size }

pub data ShownRecord {
  kept_at: Moment,
  title: Text,
  description: Text,
  tally: Tally,
  summaries: List<ShownSummary>,
}

export mutation keep(user: User, edit db: State, edit tx: Tx, proposal_id: Text) -> Text {
  // No deadline stops a clerk, and nothing else does but the limit.
  claim succeeds
    == (user.role >= Role.clerk.rank()
      and (old db).proposals.has(proposal_id)
      and (old db).kept_records.count_under(proposal_id) < 10)

  // It saves the record as it stands, in the order that a visitor would be sent it.
  claim if succeeds and (old db).is_valid() {
    db.kept_records.row((proposal_id, result)) is some(kept)
      and is_true_keeping(old db, proposal_id, kept)
      and if record.get(old db, proposal_id) returns today {
        kept.summaries.map(it => it.id) == today.summaries.map(it => it.wording.summary_id)
      }
  }

  claim if succeeds { adds_the_objections(old db, db, (proposal_id, result)) }

  proposal = access.proposal_for_clerk(db, user, proposal_id)
  if db.kept_records.count_under(proposal_id) >= max_kept_records {
    fail calls.invalid(
      "This proposal already has {max_kept_records} kept records, which is the most that it can have."
    )
  }

  (id, today) = (tx.new_id(), record.get(db, proposal_id))
  db.kept_records.insert((proposal_id, id), KeptRecord {
    kept_at: tx.now,
    title: proposal.title,
    description: proposal.description,
    tally: today.tally,
    summaries: today.summaries.map(shown => kept_summary(db, proposal_id, shown)),
  })

  keep_objections(edit db, proposal_id, id)
  id
}

fn kept_summary(db: State, proposal_id: Text, shown: PublicSummary) -> KeptSummary {
  id = shown.wording.summary_id
  KeptSummary {
    id,
    summary: db.summaries.get((proposal_id, id)) else panic("it's on the record"),
    tally: shown.tally,
    objection_count: shown.disputes.size + shown.earlier_objections.size,
  }
}

fn keep_objections(edit db: State, proposal_id: Text, id: Text) {
  claim adds_the_objections(old db, db, (proposal_id, id))

  rated = db.ratings.all().under(proposal_id).keys()
  prove every key: CommentKey {
    rated.has(key) == (key.0 == proposal_id and db.ratings.has(key))
  }

  for done, key in rated {
    invariant every other: KeptObjectionKey {
      comment = (other.0, other.1)
      place = if other.2 == id and rated[..done].has(comment) {
        place_today(old db, comment)
      } else {
        none
      }

      db.kept_objections.row(other)
        == if place is none { (old db).kept_objections.row(other) } else { place }
    }

    if place_of_objection(db, key) is some(place) {
      db.kept_objections.insert((key.0, key.1, id), place)
    }
  }
}

fn place_of_objection(db: State, key: CommentKey) -> KeptObjection? {
  claim result == place_today(db, key)

  if not is_objection(db.ratings.get(key)?.verdict) { return none }
  is_earlier = counting.earlier_objection_at(db, key) is not none
  KeptObjection { summary_id: try db.placements.get(key), is_earlier }
}

fn kept_row(db: State, key: KeptObjectionKey) -> KeptObjection {
  db.kept_objections.get(key) else panic("its key was just listed")
}

// Gives the oldest first.
export query list(db: State, proposal_id: Text) -> List<Listed> by anyone {
  claim if succeeds {
    every id: Text {
      db.kept_records.has((proposal_id, id)) == any it in result { it.id == id }
    }
  }

  claim if succeeds {
    every it in result {
      db.kept_records.row((proposal_id, it.id))?.kept_at == it.kept_at
    }
  }

  _ = access.proposal(db, proposal_id)
  rows = db.kept_records.all().under(proposal_id).to_list()
  rows.map(((key, kept)) => Listed { id: key.1, kept_at: kept.kept_at })
}

// This takes no user, so every reader is sent the same.
export query get(db: State, proposal_id: Text, id: Text) -> ShownRecord by anyone {
  claim succeeds == db.kept_records.has((proposal_id, id))
  claim if succeeds { is_true_showing(db, (proposal_id, id), result) }

  // Keeping a record is no way round an author who ends an objection, or a clerk who redacts it.
  claim if succeeds {
    every it in result.summaries { quotes_only_what_is_public(db, it.summary) }
  }

  KeptRecord { kept_at, title, description, tally, summaries } =
    access.kept_record(db, (proposal_id, id))
  ShownRecord {
    kept_at,
    title,
    description,
    tally,
    summaries: summaries.map(kept => shown_summary(db, (proposal_id, id), kept)),
  }
}

fn shown_summary(db: State, key: KeptKey, kept: KeptSummary) -> ShownSummary {
  claim is_true_summary(db, key, kept, result.summary)
  claim quotes_only_what_is_public(db, result.summary)

  (disputing, objected_earlier) =
    (objectors(db, key, kept.id, false), objectors(db, key, kept.id, true))
  ShownSummary {
    summary: PublicSummary {
      wording: kept.summary.wording(kept.id),
      earlier: kept.summary.earlier.map(record.earlier_wording),
      tally: kept.tally,
      disputes: disputing.map(it => kept_objection(db, it)),
      earlier_objections: objected_earlier.map(it => EarlierQuote {
        objected_to: kept_answer(db, it).objected_to,
        objection: kept_objection(db, it),
      }),
    },
    ended: kept.objection_count - disputing.size - objected_earlier.size,
  }
}

fn objectors(
  db: State,
  key: KeptKey,
  summary_id: Text,
  is_earlier: Bool,
) -> List<KeptObjectionKey> {
  claim are_kept_at(db, key, summary_id, is_earlier, result)

  db.kept_objections.all_with_key(it => it.place, (key.0, key.1, summary_id, is_earlier)).keys()
}

fn kept_answer(db: State, key: KeptObjectionKey) -> KeptAnswer {
  kept_row(db, key).answer_when_kept(record.rating_at(db, (key.0, key.1)))
}

fn kept_objection(db: State, key: KeptObjectionKey) -> Objection {
  claim is_kept_quote_of(db, key, result)

  answer = kept_answer(db, key)
  var shown = record.objection(db, (key.0, key.1))
  shown.verdict = answer.verdict
  shown.is_note_taken_down = answer.note is :taken_down
  if answer.note is not :same { shown.quote.note = Marked { start: "" } }

  // A handle would give away that a later note has a mark.
  if not shown.quote.has_mark() { shown.handle = none }
  shown
}
