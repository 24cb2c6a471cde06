// A comment as the desk and its dialogs quote it.
import ../../share/marks { Withheld, Words }
import ../../share/standing { is_objection }
import ../../src/desk { DeskComment }
import ./quotation { Quotation, quoted_answer }

// The desk shows the full words, so only a preview passes `withheld`.
pub view DeskQuotation(comment: DeskComment, withheld: List<Withheld> = []) {
  answer = quoted_answer(comment.answer, comment.earlier_objection)
  words = Words { author: comment.author, text: comment.text, note: answer?.note else "" }

  <Quotation
    quote={words.quoted(withheld)}
    verdict={answer?.verdict}
    objected_to={comment.earlier_objection?.objected_to}
  />
}

pub fn has_objection(comment: DeskComment) -> Bool {
  is_objection(quoted_answer(comment.answer, comment.earlier_objection)?.verdict)
}
