// The email that asks a resident to rate their summary. Silence isn't agreement, so a summary is
// only ever confirmed if its residents come back.
import json { Json }
import server/jobs
import server/saved_state { Tx }
import ./counting
import ./resident_mail
import ./state { CommentKey, database, State }

data Request { proposal_id: Text, author_id: Text }

Request is Json { is_saved = true }

data Requests {}

Requests is jobs.Queue {
  name = "rating_requests"
  Value = Request
}

pub fn ask(edit tx: Tx, comments: [CommentKey]) {
  for (proposal_id, author_id) in comments {
    owner: Text = "{proposal_id}/{author_id}"

    // An earlier request can't stand in for this one, since it may already have read the rows.
    Requests {}.remove_for(edit tx, owner)
    Requests {}.add(edit tx, owner, Request { proposal_id, author_id })
  }
}

// Sends the emails until the server stops.
pub fn send_queued() { Requests {}.run_calls(database, :one_peer, send) }

// If this fails, it's called again later.
fn send(job: jobs.Job<Request>) {
  resident_mail.check_due(job.added_at)
  title = title_if_unanswered(database.state(), job.value) else return
  author = database.members().get(job.value.author_id) else return
  if author.disabled { return }

  link = resident_mail.own_page(job.value.proposal_id)
  resident_mail.send(author.name, "Did we hear you right?", body(title, link))
}

fn title_if_unanswered(db: State, request: Request) -> Text? {
  if counting.standing_at(db, (request.proposal_id, request.author_id)) is not :unanswered {
    return none
  }

  (try db.proposals.get(request.proposal_id)).title
}

fn body(title: Str, link: Href) -> Text {
  """
    The clerk has a new summary of your comment on "{title}". Please tell us whether it's fair:

    {link}

    Until you do, your comment counts as unanswered. We never count silence as agreement.
    """
}
