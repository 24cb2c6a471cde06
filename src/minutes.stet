// The records that a clerk keeps for the minutes, each as it stood at one moment.
import calls
import server/backend { Tx, User }
import ../share/tally { Tally }
import ./access
import ./record { PublicSummary }
import ./state { KeptRecord, KeptSummary, State, max_kept_records }

pub data Listed { key id: Text, kept_at: Moment }

pub data ShownRecord {
  kept_at: Moment,
  title: Text,
  description: Text,
  tally: Tally,
  summaries: List<PublicSummary>,
}

export mutation keep(user: User, edit db: State, edit tx: Tx, proposal_id: Text) -> Text {
  proposal = access.proposal_for_clerk(db, user, proposal_id)
  if db.kept_records.count_under(proposal_id) >= max_kept_records {
    fail calls.invalid(
      "This proposal already has {max_kept_records} kept records, which is the most that it can have."
    )
  }

  (id, today) = (tx.new_id(), record.get(db, proposal_id))
  db.kept_records.insert((proposal_id, id), KeptRecord {
    kept_at: tx.now,
    title: proposal.title,
    description: proposal.description,
    tally: today.tally,
    summaries: today.summaries.map(shown => kept_summary(db, proposal_id, shown)),
  })

  id
}

fn kept_summary(db: State, proposal_id: Text, shown: PublicSummary) -> KeptSummary {
  id = shown.wording.summary_id
  KeptSummary {
    id,
    summary: db.summaries.get((proposal_id, id)) else panic("it's on the record"),
    tally: shown.tally,
  }
}

// Gives the oldest first.
export query list(db: State, proposal_id: Text) -> List<Listed> by anyone {
  _ = access.proposal(db, proposal_id)
  db.kept_records.all()
    .under(proposal_id)
    .map(row => Listed { id: row.key().1, kept_at: row.value().kept_at })
}

// This takes no user, so every reader is sent the same.
export query get(db: State, proposal_id: Text, id: Text) -> ShownRecord by anyone {
  KeptRecord { kept_at, title, description, tally, summaries } =
    access.kept_record(db, (proposal_id, id))
  ShownRecord { kept_at, title, description, tally, summaries: summaries.map(shown_summary) }
}

fn shown_summary(kept: KeptSummary) -> PublicSummary {
  PublicSummary {
    wording: kept.summary.wording(kept.id),
    earlier: kept.summary.earlier.map(record.earlier_wording),
    tally: kept.tally,
    disputes: [],
    earlier_objections: [],
  }
}
