// The records that a clerk keeps for the minutes, each as it stood at one moment.
import calls
import server/backend { Tx, User }
import ../share/tally { Tally }
import ./access
import ./counting
import ./record { PublicSummary }
import ./state {
  CommentKey, KeptKey, KeptObjection, KeptRecord, KeptSummary, State, max_kept_records,
}

pub data Listed { key id: Text, kept_at: Moment }

// `ended` is how many of its objections are left out, since their authors have ended them.
pub data ShownSummary { summary: PublicSummary, ended: Size }

pub data ShownRecord {
  kept_at: Moment,
  title: Text,
  description: Text,
  tally: Tally,
  summaries: List<ShownSummary>,
}

export mutation keep(user: User, edit db: State, edit tx: Tx, proposal_id: Text) -> Text {
  proposal = access.proposal_for_clerk(db, user, proposal_id)
  if db.kept_records.count_under(proposal_id) >= max_kept_records {
    fail calls.invalid(
      "This proposal already has {max_kept_records} kept records, which is the most that it can have."
    )
  }

  (id, today) = (tx.new_id(), record.get(db, proposal_id))
  db.kept_records.insert((proposal_id, id), KeptRecord {
    kept_at: tx.now,
    title: proposal.title,
    description: proposal.description,
    tally: today.tally,
    summaries: today.summaries.map(shown => kept_summary(db, proposal_id, shown)),
  })

  keep_objections(edit db, proposal_id, id)
  id
}

fn kept_summary(db: State, proposal_id: Text, shown: PublicSummary) -> KeptSummary {
  id = shown.wording.summary_id
  KeptSummary {
    id,
    summary: db.summaries.get((proposal_id, id)) else panic("it's on the record"),
    tally: shown.tally,
    objection_count: shown.disputes.size + shown.earlier_objections.size,
  }
}

fn keep_objections(edit db: State, proposal_id: Text, id: Text) {
  for key in db.ratings.all().under(proposal_id).keys() {
    if place_of_objection(db, key) is some(place) {
      db.kept_objections.insert((key.0, key.1, id), place)
    }
  }
}

fn place_of_objection(db: State, key: CommentKey) -> KeptObjection? {
  is_earlier = counting.earlier_objection_at(db, key) is not none
  if not is_earlier and counting.standing_at(db, key) is not :disputed { return none }
  KeptObjection { summary_id: try db.placements.get(key), is_earlier }
}

// Takes it off every kept record, for good. Their counts stay.
pub fn end_objection(edit db: State, key: CommentKey) {
  _ = db.kept_objections.remove_range(:under(key))
}

// Gives the oldest first.
export query list(db: State, proposal_id: Text) -> List<Listed> by anyone {
  _ = access.proposal(db, proposal_id)
  db.kept_records.all()
    .under(proposal_id)
    .map(row => Listed { id: row.key().1, kept_at: row.value().kept_at })
}

// This takes no user, so every reader is sent the same.
export query get(db: State, proposal_id: Text, id: Text) -> ShownRecord by anyone {
  KeptRecord { kept_at, title, description, tally, summaries } =
    access.kept_record(db, (proposal_id, id))
  ShownRecord {
    kept_at,
    title,
    description,
    tally,
    summaries: summaries.map(kept => shown_summary(db, (proposal_id, id), kept)),
  }
}

fn shown_summary(db: State, key: KeptKey, kept: KeptSummary) -> ShownSummary {
  (disputing, objected_earlier) =
    (objectors(db, key, kept.id, false), objectors(db, key, kept.id, true))
  ShownSummary {
    summary: PublicSummary {
      wording: kept.summary.wording(kept.id),
      earlier: kept.summary.earlier.map(record.earlier_wording),
      tally: kept.tally,
      disputes: disputing.map(comment => record.objection(db, comment)),
      earlier_objections: objected_earlier.map(comment => record.earlier_quote(db, comment)),
    },
    ended: kept.objection_count - disputing.size - objected_earlier.size,
  }
}

fn objectors(db: State, key: KeptKey, summary_id: Text, is_earlier: Bool) -> List<CommentKey> {
  db.kept_objections
    .all_with_key(it => it.place, (key.0, key.1, summary_id, is_earlier))
    .keys()
    .map(it => (it.0, it.1))
}
