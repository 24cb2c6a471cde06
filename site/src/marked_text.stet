// A resident's words, with a mark in place of each passage that's withheld.
import icons { Icon }
import ../../share/marks { Marked }

pub view MarkedText(text: Marked) {
  {text.start}
  for i, mark in text.marks key i {
    reasons = mark.reasons.map(reason => reason.label).join(", ")
    <span class="withheld"><Icon name={icons.eye_off}/>"withheld: {reasons}"</span>
    {mark.rest}
  }
}
