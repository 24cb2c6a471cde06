// The email that tells an objector that some of their words have been withheld.
import json { Json }
import server/jobs
import server/saved_state { Tx }
import ./access
import ./resident_mail
import ./state { CommentKey, database, State }

data Notice { proposal_id: Text, author_id: Text }

Notice is Json { is_saved = true }

data Notices {}

Notices is jobs.Queue {
  name = "redaction_notices"
  Value = Notice
}

// This takes the place of any that's waiting, so the delay runs from the last redaction.
pub fn tell(edit tx: Tx, comment: CommentKey) {
  (proposal_id, author_id) = comment
  owner: Text = "{proposal_id}/{author_id}"
  Notices {}.remove_for(edit tx, owner)
  Notices {}.add(edit tx, owner, Notice { proposal_id, author_id })
}

// Sends the emails until the server stops.
pub fn send_queued() { Notices {}.run_calls(database, :one_peer, send) }

// A disabled author is told too, or an admin could redact them without their knowing.
fn send(job: jobs.Job<Notice>) {
  resident_mail.check_due(job.added_at)
  title = title_if_marked(database.state(), job.value) else return
  author = database.members().get(job.value.author_id) else return
  link = resident_mail.own_page(job.value.proposal_id)
  resident_mail.send(author.name, "Some of your words have been withheld", body(title, link))
}

fn title_if_marked(db: State, notice: Notice) -> Text? {
  if not access.has_public_mark(db, (notice.proposal_id, notice.author_id)) { return none }
  (try db.proposals.get(notice.proposal_id)).title
}

fn body(title: Str, link: Href) -> Text {
  """
    The clerk has withheld some of your words on "{title}" from the public. You can see which, and why:

    {link}

    Your objection is still on the record, and board members can read it in full.
    """
}
