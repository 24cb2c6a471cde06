// The board's proposals, which clerks post and anyone can read.
import calls
import server/backend { Now, Tx, User }
import ./access
import ./state { Description, Proposal, State, Title }

pub data Details { title: Title, description: Description, closes_at: Moment }
pub data ShownProposal { key id: Text, details: Details, is_open: Bool }

fn Details.new(proposal: Proposal) -> Details {
  Details {
    title: proposal.title,
    description: proposal.description,
    closes_at: proposal.closes_at,
  }
}

fn shown(id: Str, proposal: Proposal, now: Moment) -> ShownProposal {
  ShownProposal { id, details: Details(proposal), is_open: proposal.is_open(now) }
}

// Gives the newest first.
export query list(db: State, now: Now) -> List<ShownProposal> by anyone {
  db.proposals.all().reversed().map(row => shown(row.key(), row.value(), now))
}

export mutation add(user: User, edit db: State, edit tx: Tx, details: Details) -> Text {
  access.check_clerk(user)
  Details { title, description, closes_at } = details
  check_deadline(closes_at, tx.now)
  id = tx.new_id()
  db.proposals.insert(id, Proposal { title, description, closes_at })
  id
}

fn check_deadline(closes_at: Moment, now: Moment) {
  if closes_at <= now {
    fail calls.invalid("That time has already passed.", field: "closes_at")
  }
}
