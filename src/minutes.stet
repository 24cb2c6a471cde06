// How a clerk keeps a record for the minutes, as it stands at one moment. minutes_shown.stet shows
// it, and answers.stet has it follow its objectors' later answers.
part minutes_claims
part minutes_shown

import calls
import server/backend { Tx, User }
import ../share/marks { Marked, Quote }
import ../share/standing { is_objection }
import ../share/tally { Tally }
import ./access
import ./counting
import ./facts
import ./record { EarlierQuote, Objection, PublicSummary }
import ./roles { Role }
import ./state {
  CommentKey, KeptAnswer, KeptKey, KeptObjection, KeptObjectionKey, KeptRecord, KeptSummary, State,
  max_kept_records,
}

export mutation keep(user: User, edit db: State, edit tx: Tx, proposal_id: Text) -> Text {
  // No deadline stops a clerk, and nothing else does but the limit.
  claim succeeds
    == (user.role >= Role.clerk.rank()
      and (old db).proposals.has(proposal_id)
      and (old db).kept_records.count_under(proposal_id) < 10)

  // It saves the record as it stands, in the order that a visitor would be sent it.
  claim if succeeds and (old db).is_valid() {
    db.kept_records.row((proposal_id, result)) is some(kept)
      and is_true_keeping(old db, proposal_id, kept)
      and if record.get(old db, proposal_id) returns today {
        kept.summaries.map(it => it.id) == today.summaries.map(it => it.wording.summary_id)
      }
  }

  claim if succeeds { adds_the_objections(old db, db, (proposal_id, result)) }

  proposal = access.proposal_for_clerk(db, user, proposal_id)
  if db.kept_records.count_under(proposal_id) >= max_kept_records {
    fail calls.invalid(
      "This proposal already has {max_kept_records} kept records, which is the most that it can have."
    )
  }

  (id, today) = (tx.new_id(), record.get(db, proposal_id))
  db.kept_records.insert((proposal_id, id), KeptRecord {
    kept_at: tx.now,
    title: proposal.title,
    description: proposal.description,
    tally: today.tally,
    summaries: today.summaries.map(shown => summary_to_keep(db, proposal_id, shown)),
  })

  keep_objections(edit db, proposal_id, id)
  id
}

fn summary_to_keep(db: State, proposal_id: Text, shown: PublicSummary) -> KeptSummary {
  id = shown.wording.summary_id
  KeptSummary {
    id,
    summary: db.summaries.get((proposal_id, id)) else panic("it's on the record"),
    tally: shown.tally,
    objection_count: shown.disputes.size + shown.earlier_objections.size,
  }
}

fn keep_objections(edit db: State, proposal_id: Text, id: Text) {
  claim adds_the_objections(old db, db, (proposal_id, id))

  rated = db.ratings.all().under(proposal_id).keys()
  prove every key: CommentKey {
    rated.has(key) == (key.0 == proposal_id and db.ratings.has(key))
  }

  for done, key in rated {
    invariant every other: KeptObjectionKey {
      comment = (other.0, other.1)
      place = if other.2 == id and rated[..done].has(comment) {
        place_today(old db, comment)
      } else {
        none
      }

      db.kept_objections.row(other)
        == if place is none { (old db).kept_objections.row(other) } else { place }
    }

    if place_of_objection(db, key) is some(place) {
      db.kept_objections.insert((key.0, key.1, id), place)
    }
  }
}

fn place_of_objection(db: State, key: CommentKey) -> KeptObjection? {
  claim result == place_today(db, key)

  if not is_objection(db.ratings.get(key)?.verdict) { return none }
  is_earlier = counting.earlier_objection_at(db, key) is not none
  KeptObjection { summary_id: try db.placements.get(key), is_earlier }
}
