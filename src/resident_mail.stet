// The two emails that go to a comment's author. What differs between them comes first.
import error
import json { Json }
import smtp
import server/jobs
import server/mail
import server/saved_state { Tx }
import ./access
import ./counting
import ./mail_settings
import ./state { CommentKey, database, State }

// Silence isn't agreement, so a summary is only ever confirmed if its residents are asked back.
// A disabled author is told of a redaction, or an admin could make one without their knowing.
pub table Email    | subject: Str                            | is_sent_if_disabled: Bool {
  rating_request   | "Did we hear you right?"                | false
  redaction_notice | "Some of your words have been withheld" | true
}

fn Email.is_still_wanted(self, db: State, comment: CommentKey) -> Bool {
  match self {
    :rating_request => counting.standing_at(db, comment) is :unanswered
    :redaction_notice => access.has_public_mark(db, comment)
  }
}

fn Email.body(self, title: Str, link: Href) -> Text {
  match self {
    :rating_request => """
      The clerk has a new summary of your comment on "{title}". Please tell us whether it's fair:

      {link}

      Until you do, your comment counts as unanswered. We never count silence as agreement.
      """
    :redaction_notice => """
      The clerk has withheld some of your words on "{title}" from the public. You can see which, and why:

      {link}

      Your objection is still on the record, and board members can read it in full.
      """
  }
}

// ## Waiting

// A clerk often corrects something straight away, and one email can cover all of that.
const delay = 10m

// The comment that a waiting email is about.
data About { proposal_id: Text, author_id: Text }

About is Json { is_saved = true }

// Waiting emails are saved under their queue's name, and would be left behind if it changed.
data RatingRequests {}
data RedactionNotices {}

RatingRequests is jobs.Queue {
  name = "rating_requests"
  Value = About
}

RedactionNotices is jobs.Queue {
  name = "redaction_notices"
  Value = About
}

// This takes the place of any such email that's waiting, so the delay starts over. An earlier one
// can't stand in for it, since that may already have read the rows.
pub fn Email.queue(self, edit tx: Tx, comments: [CommentKey]) {
  for (proposal_id, author_id) in comments {
    owner: Text = "{proposal_id}/{author_id}"
    about = About { proposal_id, author_id }
    match self {
      :rating_request => replace_job(RatingRequests {}, edit tx, owner, about)
      :redaction_notice => replace_job(RedactionNotices {}, edit tx, owner, about)
    }
  }
}

fn replace_job<Q: jobs.Queue>(queue: Q, edit tx: Tx, owner: Str, value: Q.Value) {
  queue.remove_for(edit tx, owner)
  queue.add(edit tx, owner, value)
}

// ## Sending

// Sends these emails until the server stops.
pub fn Email.send_queued(self) {
  match self {
    :rating_request => RatingRequests {}.run_calls(database, :one_peer, job => @send(job))
    :redaction_notice => RedactionNotices {}.run_calls(database, :one_peer, job => @send(job))
  }
}

// If this fails, it's called again later.
fn Email.send(self, job: jobs.Job<About>) {
  left = job.added_at + delay - Clock.now()
  if left > 0s { fail jobs.again_in(left) }

  About { proposal_id, author_id } = job.value
  title = @title_if_wanted(database.state(), (proposal_id, author_id)) else return
  author = database.members().get(author_id) else return
  if author.disabled and not @is_sent_if_disabled { return }

  link: Href = "{mail_settings.site_url()}/proposals/{proposal_id}/my-comment"
  deliver(author.name, @subject, @body(title, link))
}

fn Email.title_if_wanted(self, db: State, comment: CommentKey) -> Text? {
  if @is_still_wanted(db, comment) { db.proposals.get(comment.0)?.title } else { none }
}

fn deliver(to: Str, subject: Str, text: Str) {
  address = smtp.Address.parse_international(to)
    else fail jobs.give_up(error.other("the address isn't valid"))
  mailer = mail_settings.mailer()
  message = smtp.Mail {
    sender: smtp.Mailbox { name: "", address: mailer.sender },
    to: [smtp.Mailbox { name: "", address }],
    subject,
    text,
  }

  with mail.Transport = mailer.relay { jobs.require_sent(mail.try_send("", message)) }
}
