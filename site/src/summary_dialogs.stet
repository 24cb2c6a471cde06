// The dialogs in which a clerk writes a summary, with the words that it has to cover in view.
import calls { Seen }
import widgets/dialog
import widgets/toasts
import ../../src/desk { DeskComment }
import ../../src/summaries
import ./layout { LongField }

pub view NewSummaryDialog(proposal_id: Text, comments: List<DeskComment>, on.save, on.close) {
  <dialog.Dialog class="roomy" aria-label="New summary" on.close={on.close()}>
    <form
      on.submit={
        _ = await Server.summaries.add(proposal_id, Seen.of(comments.map(it => it.pick)), form)
        toasts.show("Saved. Its residents can now rate it.", kind: :success)
        on.save()
        on.close()
      }
    >
      <h2>"Summarize {comments.size.with_noun("comment", "comments")}"</h2>
      <div class="stack excerpts">
        for comment in comments key comment.pick.author_id { <Excerpt comment={comment}/> }
      </div>
      <LongField label="What they said, in a sentence or two" name="text" required autofocus/>
      <footer>
        <button type="button" on.click={on.close()}>"Cancel"</button>
        <button class="primary">"Save the summary"</button>
      </footer>
    </form>
  </dialog.Dialog>
}

view Excerpt(comment: DeskComment) {
  <p class="written"><strong>"{comment.author}: "</strong>{comment.text}</p>
}
