// Sending, changing and withdrawing a comment.
import calls
import drafts
import editing { Draft }
import locale
import widgets/dialog
import ../../src/comments { CommentText, OwnComment }
import ../../src/proposals { ShownProposal }
import ./layout { LongField }

pub view NewCommentForm(proposal_id: Text) {
  var draft = Draft<CommentText>.blank()

  <form
    class="card"
    edits={edit @draft}
    key={proposal_id}
    on.submit={await Server.comments.send(proposal_id, form)}
  >
    <LongField label="What do you want the board to know?" value={edit @draft} required/>
    <drafts.Autosave name="comment"/>
    <p class="muted">
      "Only the clerk's office sees your name and your words. If you later say that your summary is wrong or only partly fair, both are shown to everyone. The clerk may withhold passages from the public, though not from the board."
    </p>
    <footer><button class="primary">"Send my comment"</button></footer>
  </form>
}

pub view CommentCard(proposal: ShownProposal, comment: OwnComment) {
  live decision = calls.deciding_on(comment.text)
  var is_editing = false

  fn withdraw() {
    if await dialog.confirm(
      "Withdraw your comment?",
      detail: "It will be removed, and no longer counted.",
      accept: "Withdraw it",
      is_destructive: true,
    ) {
      await Server.comments.withdraw(proposal.id, @decision.seen)
    }
  }

  <article class="card stack">
    <hgroup><h2>"What you said"</h2><p>{locale.date_time(comment.written_at)}</p></hgroup>
    if @is_editing {
      <CommentEditor proposal_id={proposal.id} comment={comment} on.close={@is_editing = false}/>
    } else {
      <blockquote class="written">{comment.text}</blockquote>
      if proposal.is_open {
        <div class="row">
          <button on.click={@is_editing = true}>"Change my comment"</button>
          <button class="ghost" on.click={await withdraw()}>"Withdraw"</button>
        </div>
      }
    }
  </article>
}

view CommentEditor(proposal_id: Text, comment: OwnComment, on.close) {
  var draft = Draft.of(comment.text)

  <form
    edits={edit @draft}
    key={proposal_id}
    on.submit={
      await Server.comments.change(proposal_id, form)
      on.close()
    }
  >
    <LongField label="Your words" value={edit @draft} required autofocus/>
    if comment.summary is not none {
      <p class="muted">"New words go back to the clerk, to be summarized and rated afresh."</p>
    }
    <footer>
      <button type="button" on.click={on.close()}>"Cancel"</button>
      <button class="primary">"Save"</button>
    </footer>
  </form>
}
