// Where a clerk withholds a passage of one comment.
import widgets/toasts
import ../../share/marks { Reason, Withheld }
import ../../src/desk { DeskComment }
import ../../src/redactions
import ./desk_quotation { DeskQuotation, has_objection }
import ./form_dialog { FormDialog }
import ./layout { LongField }

// `comment` is none if it's withdrawn while this is open.
pub view RedactionDialog(proposal_id: Text, comment: DeskComment?, on.close) {
  <FormDialog form_id="redact" class="roomy" aria-label="Withhold words" on.close={on.close()}>
    if comment is some(found) {
      <RedactionForm proposal_id={proposal_id} comment={found} on.close={on.close()}/>
    } else {
      <p>"That comment has been withdrawn."</p>
      <button on.click={on.close()}>"Close"</button>
    }
  </FormDialog>
}

view RedactionForm(proposal_id: Text, comment: DeskComment, on.close) {
  var passage = ""
  var reason = Reason.identifies_pupil
  live withheld = comment.redactions.map(made => made.withheld)
    + [Withheld { passage: @passage, reason: @reason }]

  // What's typed here is just what mustn't get out, so it's kept off the device.
  <form
    id="redact"
    data-never-store=""
    on.submit={
      // allow(unchecked-edit): this adds a redaction, and its fields start from nothing that's saved.
      await Server.redactions.add(proposal_id, comment.pick.author_id, form)
      toasts.show("That passage is withheld.", kind: :success)
      on.close()
    }
  >
    <hgroup>
      <h2>"Withhold words"</h2>
      <p>
        "Every match in this comment, its note and its author's name becomes a mark. Board members can still read an objection in full."
      </p>
    </hgroup>
    <div class="excerpt typed"><DeskQuotation comment={comment}/></div>
    <LongField label="Passage" name="passage" value={edit @passage} required autofocus/>
    <label>
      "Reason"
      <select name="reason" value={edit @reason}>
        for choice in Reason.all { <option value={choice.name}>{choice.label}</option> }
      </select>
    </label>
    <h3>
      if has_objection(comment) {
        "What the public will see"
      } else {
        "What the public would see, if they objected"
      }
    </h3>
    <div class="excerpt preview"><DeskQuotation comment={comment} withheld={@withheld}/></div>
    <footer>
      <button type="button" on.click={on.close()}>"Cancel"</button>
      <button class="primary">"Withhold it"</button>
    </footer>
  </form>
}
