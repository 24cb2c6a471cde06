// A resident's words, with what they said of their summary.
import ../../share/marks { Marked, Quote }
import ../../share/standing { Verdict, is_objection }
import ../../src/counting { Answer, EarlierObjection }
import ./compact { compact_marked }
import ./marked_text { MarkedText }

// `objected_to` is the summary that they were answering, if it's no longer over their comment.
pub view Quotation(
  quote: Quote,
  verdict: Verdict?,
  objected_to: Text? = none,
  is_note_taken_down: Bool = false,
) {
  <figure class.objection={is_objection(verdict)}>
    <figcaption>
      <strong class="verbatim"><MarkedText text={quote.author}/></strong>
      match verdict {
        none => <span class="badge">"No answer"</span>
        some(:fair) => <span class="badge success">"Fair"</span>
        some(:partly_fair) => <span class="badge warning">"Partly fair"</span>
        some(:wrong) => <span class="badge danger">"Wrong"</span>
      }
    </figcaption>
    if objected_to is some(words) {
      <p class="labeled objected-to">
        <strong>"Objected to: "</strong><span class="verbatim">"“{words}”"</span>
      </p>
    }
    <blockquote class="written"><MarkedText text={compact_marked(quote.text)}/></blockquote>
    if quote.note != (Marked { start: "" }) {
      <p class="labeled note">
        <strong>"What the summary missed: "</strong>
        <span class="written"><MarkedText text={compact_marked(quote.note)}/></span>
      </p>
    }
    if is_note_taken_down {
      <p class="taken-down">"They have since taken down their note."</p>
    }
  </figure>
}

// The answer that's quoted with a comment. That's the one that counts, or else an earlier
// objection.
pub fn quoted_answer(counted: Answer?, earlier: EarlierObjection?) -> Answer? {
  if counted is none { earlier?.answer } else { counted }
}

pub fn earlier_objections_heading(count: Int) -> Text {
  verb = if count == 1 { "hasn't" } else { "haven't" }
  "{count.with_noun("resident", "residents")} objected to an earlier summary and {verb} answered since"
}
