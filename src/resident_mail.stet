// What the emails to a comment's author share.
import error
import smtp
import server/jobs
import server/mail
import ./mail_settings

// A clerk often corrects something straight away, and one email can cover all of that.
const delay = 10m

// A job calls this first. It fails, to be called again later, until the delay is over.
pub fn check_due(added_at: Moment) {
  left = added_at + delay - Clock.now()
  if left > 0s { fail jobs.again_in(left) }
}

pub fn own_page(proposal_id: Str) -> Href {
  "{mail_settings.site_url()}/proposals/{proposal_id}/my-comment"
}

pub fn send(email: Str, subject: Str, text: Str) {
  address = smtp.Address.parse_international(email)
    else fail jobs.give_up(error.other("the address isn't valid"))
  mailer = mail_settings.mailer()
  message = smtp.Mail {
    sender: smtp.Mailbox { name: "", address: mailer.sender },
    to: [smtp.Mailbox { name: "", address }],
    subject,
    text,
  }

  with mail.Transport = mailer.relay { jobs.require_sent(mail.try_send("", message)) }
}
