// A resident's words in full, with what they said of their summary.
import ../../src/counting { Answer }

pub view Quotation(author: Str, text: Str, answer: Answer?) {
  live is_objection = answer is some(given) and given.verdict is not :fair

  <figure class.objection={@is_objection}>
    <figcaption>
      <strong>{author}</strong>
      match answer?.verdict {
        none => <span class="badge">"No answer"</span>
        some(:fair) => <span class="badge success">"Fair"</span>
        some(:partly_fair) => <span class="badge warning">"Partly fair"</span>
        some(:wrong) => <span class="badge danger">"Wrong"</span>
      }
    </figcaption>
    <blockquote class="written">{text}</blockquote>
    if answer?.note is some(note) and not note.is_empty() {
      <p class="written note"><strong>"What the summary missed: "</strong>{note}</p>
    }
  </figure>
}
