// The dialogs in which a clerk writes a summary, with the words that it has to cover in view.
import calls { Seen }
import editing { Draft }
import widgets/toasts
import ../../src/desk { DeskComment }
import ../../src/summaries { Wording }
import ./compact { compact }
import ./desk_quotation { DeskQuotation }
import ./form_dialog { FormDialog }
import ./layout { LongField }

pub view NewSummaryDialog(proposal_id: Text, comments: List<DeskComment>, on.save, on.close) {
  <FormDialog form_id="new-summary" class="roomy" aria-label="New summary" on.close={on.close()}>
    <form
      id="new-summary"
      on.submit={
        // allow(unchecked-edit): these comments are as they were ticked, and no refresh changes them.
        _ = await Server.summaries.add(proposal_id, Seen.of(comments.map(it => it.pick)), form)
        toasts.show("Saved. Its residents can now rate it.", kind: :success)
        on.save()
        on.close()
      }
    >
      <h2>"Summarize {comments.size.with_noun("comment", "comments")}"</h2>
      <div class="stack excerpts">
        for comment in comments key comment.pick.author_id { <Excerpt comment={comment}/> }
      </div>
      <LongField label="What they said, in a sentence or two" name="text" required autofocus/>
      <footer>
        <button type="button" on.click={on.close()}>"Cancel"</button>
        <button class="primary">"Save the summary"</button>
      </footer>
    </form>
  </FormDialog>
}

pub view RewordDialog(proposal_id: Text, wording: Wording, comments: List<DeskComment>, on.close) {
  live rated = comments.count(comment => comment.answer is not none)
  var draft = Draft.of(wording.text)

  <FormDialog form_id="reword" class="roomy" aria-label="Reword the summary" on.close={on.close()}>
    <form
      id="reword"
      edits={edit @draft}
      key={wording.summary_id}
      on.submit={
        await Server.summaries.reword(proposal_id, wording.summary_id, form)
        on.close()
      }
    >
      <h2>"Reword the summary"</h2>
      if not comments.is_empty() {
        <div class="stack excerpts">
          for comment in disputed_first(comments) key comment.pick.author_id {
            <DeskQuotation comment={comment}/>
          }
        </div>
      }
      <LongField label="New wording" value={edit @draft} required autofocus/>
      if @rated > 0 {
        <p class="alert warning">
          "This clears {@rated.with_noun("rating", "ratings")}, and everyone under it is asked again. The old wording stays on the record, and so does any objection to it."
        </p>
      }
      <footer>
        <button type="button" on.click={on.close()}>"Cancel"</button>
        <button class="primary">"Save the wording"</button>
      </footer>
    </form>
  </FormDialog>
}

// Those who called the summary wrong start out ticked.
pub view SplitDialog(proposal_id: Text, comments: List<DeskComment>, on.close) {
  var leaving = comments.filter(it => it.answer?.verdict == :wrong).map(it => it.pick.author_id)
  live picks = comments.map(it => it.pick).filter(pick => @leaving.has(pick.author_id))
  live decision = calls.deciding_on(@picks)

  <FormDialog form_id="split" class="roomy" aria-label="Split the summary" on.close={on.close()}>
    <form
      id="split"
      on.submit={
        _ = await Server.summaries.add(proposal_id, @decision.seen, form)
        on.close()
      }
    >
      <hgroup>
        <h2>"Split the summary"</h2>
        <p>"The ticked comments get a new summary. The rest stay, and keep their ratings."</p>
      </hgroup>
      <div class="stack excerpts">
        for comment in disputed_first(comments) key comment.pick.author_id {
          id = comment.pick.author_id
          <label class="leaver">
            <input
              type="checkbox"
              aria-label="Move {comment.author}"
              checked={@leaving.has(id)}
              on.change={
                if checked { @leaving.push(id) } else { @leaving.retain(other => other != id) }
              }
            />
            <DeskQuotation comment={comment}/>
          </label>
        }
      </div>
      <LongField label="Their new summary" name="text" required autofocus/>
      <footer>
        <button type="button" on.click={on.close()}>"Cancel"</button>
        <button class="primary">"Split off {@picks.size.with_noun("comment", "comments")}"</button>
      </footer>
    </form>
  </FormDialog>
}

fn disputed_first(comments: [DeskComment]) -> List<DeskComment> {
  comments.sorted_by(it => it.standing is not :disputed)
}

view Excerpt(comment: DeskComment) {
  <p class="labeled">
    <strong><span class="verbatim">{comment.author}</span>": "</strong>
    <span class="written">{compact(comment.text)}</span>
  </p>
}
