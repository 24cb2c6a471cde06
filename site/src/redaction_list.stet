// What's withheld from one comment on the desk, with the buttons that add to that and lift it.
import icons { Icon }
import locale
import widgets/dialog
import ../../share/marks { Withheld }
import ../../src/desk { DeskComment, DeskRedaction }
import ../../src/redactions

// This goes under a comment's words.
pub view RedactionList(proposal_id: Text, comment: DeskComment, on.redact) {
  <div class="redactions">
    if not comment.redactions.is_empty() {
      <ul aria-label="Withheld from {comment.author}'s comment">
        for made in comment.redactions {
          <RedactionRow proposal_id={proposal_id} author_id={comment.pick.author_id} made={made}/>
        }
      </ul>
    }
    <button
      class="small ghost"
      aria-label="Withhold words from {comment.author}'s comment"
      on.click={on.redact()}
    >
      <Icon name={icons.eye_off}/>"Withhold words"
    </button>
  </div>
}

view RedactionRow(proposal_id: Text, author_id: Text, made: DeskRedaction) {
  Withheld { passage, reason } = made.withheld

  fn lift() {
    if await dialog.confirm(
      "Lift this redaction?",
      detail: "If its author objects, everyone will be able to read what it covers.",
      accept: "Lift it",
      is_destructive: true,
    ) {
      await Server.redactions.lift(proposal_id, author_id, made.id)
    }
  }

  <li>
    <div>
      <q class="verbatim">{passage}</q>
      <p class="muted">
        "Withheld by " <span class="verbatim">{made.clerk}</span>
        ", {locale.date_time(made.made_at)}: {reason.label}"
      </p>
    </div>
    <button class="small" aria-label="Lift {passage}" on.click={await lift()}>"Lift"</button>
  </li>
}
