// A resident's words, with a mark in place of each passage that's withheld.
import icons { Icon }
import ../../share/marks { Marked, Reason }

pub view MarkedText(text: Marked) {
  {text.start}
  for i, (reasons, rest) in text.marks key i {
    labels = Reason.all.filter(it => it.is_in(reasons)).map(it => it.label).join(", ")
    <span class="withheld"><Icon name={icons.eye_off}/>"withheld: {labels}"</span>
    {rest}
  }
}
