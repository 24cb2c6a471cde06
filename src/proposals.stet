// The board's proposals, which clerks post and anyone can read.
import calls { Edit, Seen }
import server/backend { Now, Tx, User }
import ../share/tally { Tally }
import ./access
import ./counting
import ./facts
import ./state { CommentKey, Description, Proposal, ProposalChange, State, SummaryKey, Title }

pub data Details { title: Title, description: Description, closes_at: Moment }

pub data ShownProposal {
  key id: Text,
  details: Details,
  is_open: Bool,
  edited_at: Moment?,
  tally: Tally,
}

// Each part is what it was before, or none if it stayed the same.
pub data Change {
  key position: Int,
  changed_at: Moment,
  title: Text?,
  description: Text?,
  closes_at: Moment?,
}

fn Details.new(proposal: Proposal) -> Details {
  Details {
    title: proposal.title,
    description: proposal.description,
    closes_at: proposal.closes_at,
  }
}

fn shown(db: State, id: Str, proposal: Proposal, now: Moment) -> ShownProposal {
  claim facts.is_tally_on(db, id, result.tally)

  ShownProposal {
    id,
    details: Details(proposal),
    is_open: proposal.is_open(now),
    edited_at: proposal.edited_at,
    tally: counting.proposal_tally(db, id),
  }
}

// Gives the newest first.
export query list(db: State, now: Now) -> List<ShownProposal> by anyone {
  db.proposals.all().reversed().map(row => shown(db, row.key(), row.value(), now))
}

export query one(db: State, now: Now, id: Text) -> ShownProposal by anyone {
  shown(db, id, access.proposal(db, id), now)
}

// Gives the changes that were made while it had a comment, oldest first.
export query history(db: State, id: Text) -> List<Change> by anyone {
  claim succeeds == db.proposals.has(id)

  // Every entry is sent once, in order, as it's saved.
  claim if succeeds {
    every position: Int {
      db.history.has((id, position)) == any change in result { change.position == position }
    }
  }

  claim if succeeds {
    every i in 1..result.size { result[i - 1].position < result[i].position }
  }

  claim if succeeds {
    every change in result {
      db.history.row((id, change.position)) is some(saved)
        and change.changed_at == saved.changed_at
        and change.title == saved.title
        and change.description == saved.description
        and change.closes_at == saved.closes_at
    }
  }

  _ = access.proposal(db, id)
  rows = db.history.all().under(id).to_list()
  prove every row in rows { row.0.0 == id and db.history.row(row.0) == row.1 }
  rows.map(((key, saved)) => {
    ProposalChange { changed_at, title, description, closes_at } = saved
    Change { position: key.1, changed_at, title, description, closes_at }
  })
}

export mutation add(user: User, edit db: State, edit tx: Tx, details: Details) -> Text {
  access.check_clerk(user)
  Details { title, description, closes_at } = details
  check_deadline(closes_at, tx.now)
  id = tx.new_id()
  db.proposals.insert(id, Proposal { title, description, closes_at })
  id
}

export mutation update(
  user: User,
  edit db: State,
  now: Now,
  id: Text,
  change: Edit<Details>,
) -> Details {
  claim every key: CommentKey { facts.standing(db, key) == facts.standing(old db, key) }

  saved = access.proposal_for_clerk(db, user, id)
  Details { title, description, closes_at } = change.over(Details(saved))
  if closes_at != saved.closes_at { check_deadline(closes_at, now) }

  var edited = Proposal { ..saved, title, description, closes_at }
  if title != saved.title or description != saved.description { edited.edited_at = now }
  if Details(edited) != Details(saved) and db.comments.count_under(id) > 0 {
    db.history.insert((id, db.history.count_under(id)), ProposalChange {
      changed_at: now,
      title: if title != saved.title { saved.title } else { none },
      description: if description != saved.description { saved.description } else { none },
      closes_at: if closes_at != saved.closes_at { saved.closes_at } else { none },
    })
  }

  db.proposals.put(id, edited)
  Details(edited)
}

export mutation delete(user: User, edit db: State, id: Text, seen: Seen<Details>) {
  // Its summaries go with it, and no other proposal's do.
  claim if succeeds {
    every key: SummaryKey {
      db.summaries.has(key) == (key.0 != id and (old db).summaries.has(key))
    }
  }

  claim if succeeds { db.history.count_under(id) == 0 }

  seen.check_unchanged(Details(access.proposal_for_clerk(db, user, id)))
  if db.comments.count_under(id) > 0 {
    fail calls.invalid("Residents have commented on this proposal, so it can't be deleted.")
  }

  _ = db.summaries.remove_range(:under(id))
  _ = db.history.remove_range(:under(id))
  _ = db.kept_records.remove_range(:under(id))
  db.proposals.remove(id)
}

fn check_deadline(closes_at: Moment, now: Moment) {
  if closes_at <= now {
    fail calls.invalid("That time has already passed.", field: "closes_at")
  }
}
