// A resident's words in full, with what they said of their summary.
import ../../src/counting { Answer }
import ./compact { compact }

// `objected_to` is the summary that they were answering, if it's no longer over their comment.
pub view Quotation(author: Str, text: Str, answer: Answer?, objected_to: Text? = none) {
  live is_objection = answer is some(given) and given.verdict is not :fair

  <figure class.objection={@is_objection}>
    <figcaption>
      <strong>{author}</strong>
      match answer?.verdict {
        none => <span class="badge">"No answer"</span>
        some(:fair) => <span class="badge success">"Fair"</span>
        some(:partly_fair) => <span class="badge warning">"Partly fair"</span>
        some(:wrong) => <span class="badge danger">"Wrong"</span>
      }
    </figcaption>
    if objected_to is some(words) {
      <p class="objected-to"><strong>"Objected to: "</strong>"“{words}”"</p>
    }
    <blockquote class="written">{compact(text)}</blockquote>
    if answer?.note is some(note) and not note.is_empty() {
      <p class="written note"><strong>"What the summary missed: "</strong>{compact(note)}</p>
    }
  </figure>
}

pub fn earlier_objections_heading(count: Int) -> Text {
  verb = if count == 1 { "hasn't" } else { "haven't" }
  "{count.with_noun("resident", "residents")} objected to an earlier summary and {verb} answered since"
}
