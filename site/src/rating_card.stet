// The question that the app is named for, and the resident's answer.
import calls
import ../../share/standing { Verdict, is_objection }
import ../../src/counting { Answer, EarlierObjection }
import ../../src/ratings
import ../../src/state { Wording }
import ./layout { LongField }
import ./wording_history { WordingChange }

const how_long = "An objection stays public until you answer again, take it back, or change or withdraw your comment, even if the clerk rewords the summary or moves your comment."
const in_the_minutes = "It may also be kept for the minutes. It stays there even if you object again, until you say fair, take it back, or change or withdraw your comment. Answering with a different note, or none, takes just your note off the minutes, for good."

pub view RatingCard(
  proposal_id: Text,
  wording: Wording,
  answer: Answer?,
  set_aside: Verdict?,
  rated_before: Text?,
) {
  var is_changing = false

  <article class="card stack asking">
    <hgroup>
      <h2>"What the clerk heard"</h2><p>"The board reads this in place of your words."</p>
    </hgroup>
    <p class="summary-text">{wording.text}</p>
    if rated_before is some(before) { <WordingChange before={before} after={wording.text}/> }
    if answer is some(given) and not @is_changing {
      <GivenAnswer answer={given}/>
      <div class="row">
        <button on.click={@is_changing = true}>"Change my answer"</button>
        <TakeBackButton proposal_id={proposal_id}/>
      </div>
    } else {
      <RatingForm
        proposal_id={proposal_id}
        wording={wording}
        answer={answer}
        on.close={@is_changing = false}
      />
    }
    if set_aside is some(verdict) {
      <SetAsideAnswer proposal_id={proposal_id} verdict={verdict}/>
    }
  </article>
}

view TakeBackButton(proposal_id: Text) {
  <button class="ghost" on.click={await Server.ratings.take_back(proposal_id)}>
    "Take it back"
  </button>
}

pub view EarlierObjectionNotice(proposal_id: Text, objection: EarlierObjection) {
  Answer { verdict, note } = objection.answer

  <div class="answer objection">
    <strong>"Your earlier objection is still public"</strong>
    <p>
      "Of " <span class="verbatim">"“{objection.objected_to}”"</span>", you said: {verdict.label}"
    </p>
    if not note.is_empty() { <p class="written">"“{note}”"</p> }
    <p>
      "It's on the record with your name and full words, apart from any that the clerk withholds. {how_long}"
    </p>
    <p>{in_the_minutes}</p>
    <div><TakeBackButton proposal_id={proposal_id}/></div>
  </div>
}

view SetAsideAnswer(proposal_id: Text, verdict: Verdict) {
  <div class="set-aside">
    <p class="muted">
      "Before the clerk moved your comment, you said: {verdict.label}. That counts again if it's moved back before you answer."
    </p>
    <TakeBackButton proposal_id={proposal_id}/>
  </div>
}

view GivenAnswer(answer: Answer) {
  <div class="answer" class.objection={is_objection(answer.verdict)} role="status">
    <strong>"You said: {answer.verdict.label}"</strong>
    if not answer.note.is_empty() { <p class="written">"“{answer.note}”"</p> }
    if is_objection(answer.verdict) {
      <p>
        "You're counted as disputing it. Your name and full words are on the public record, apart from any that the clerk withholds."
      </p>
    } else {
      <p>"You're counted as confirming it. Your name and words stay off the public record."</p>
    }
  </div>
}

// Nothing is chosen for someone who hasn't answered, so that no default can stand in for them.
view RatingForm(proposal_id: Text, wording: Wording, answer: Answer?, on.close) {
  live decision = calls.deciding_on(wording)
  var chosen: Verdict? = answer?.verdict
  var note: Text = answer?.note else ""  // This outlasts its field, which Fair removes.

  <form
    on.submit={
      await Server.ratings.give(proposal_id, @decision.seen, form)
      on.close()
    }
  >
    <fieldset name="verdict">
      <legend>"Did we hear you right?"</legend>
      for verdict in Verdict.all key verdict {
        <label class="choice">
          <input
            type="radio"
            name="verdict"
            value={verdict.name}
            aria-label={verdict.label}
            required
            checked={@chosen == verdict}
            on.change={@chosen = verdict}
          />
          <span>
            <strong>{verdict.label}</strong> <small class="muted">{verdict.meaning}</small>
          </span>
        </label>
      }
    </fieldset>
    if is_objection(@chosen) {
      // allow(undrawn-field): only an objection has a note, so Fair is meant to clear it.
      <LongField label="What did it miss? (optional)" name="note" value={edit @note}/>
      <p class="alert warning">
        "Your name, your full comment and this note will be shown to everyone, under the summary. The clerk may withhold passages from the public, though not from the board. {how_long} {in_the_minutes}"
      </p>
    }
    <footer>
      if answer is not none {
        <button type="button" on.click={on.close()}>"Cancel"</button>
      }
      <button class="primary">"Send my answer"</button>
    </footer>
  </form>
}
