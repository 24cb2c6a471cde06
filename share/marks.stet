// Puts marks in place of the passages that a clerk has withheld. The desk's preview uses this too.
import ./matching { Span }

pub table Reason   | label: Str {
  identifies_pupil | "identifies a pupil"
  private_details  | "private details"
  abuse            | "abuse"
}

pub data Withheld { passage: Text, reason: Reason }

// A text as the public reads it. Marks are kept apart from words, so nothing typed can pass for
// one, and they hold nothing of what they cover.
pub data Marked { start: Text, marks: List<Mark> = [] }

// `rest` is the words from this mark to the next.
pub data Mark { reasons: List<Reason>, rest: Text }

// All that a redaction covers, as it was typed and as the public reads it.
pub data Words { author: Text, text: Text, note: Text }
pub data Quote { author: Marked, text: Marked, note: Marked }

pub fn Words.quoted(self, withheld: [Withheld]) -> Quote {
  sought = withheld.map(it => Sought { keys: matching.keys_of(it.passage), reason: it.reason })
  Quote {
    author: marked(@author, sought),
    text: marked(@text, sought),
    note: marked(@note, sought),
  }
}

// The record's screen uses this, so that visitors needn't download what `quoted` needs of Unicode.
pub fn Words.unmarked(self) -> Quote {
  Quote {
    author: Marked { start: @author },
    text: Marked { start: @text },
    note: Marked { start: @note },
  }
}

pub fn Quote.has_mark(self) -> Bool {
  not (@author.marks.is_empty() and @text.marks.is_empty() and @note.marks.is_empty())
}

data Sought { keys: List<matching.Key>, reason: Reason }
data Match { span: Span, reason: Reason }

// What one mark covers.
data Cover { span: Span, reasons: List<Reason> }

fn marked(text: Str, sought: [Sought]) -> Marked {
  if sought.is_empty() { return Marked { start: text } }
  cut(text, covers_of(matches_in(text, sought).sorted_by(it => it.span.start)))
}

fn matches_in(text: Str, sought: [Sought]) -> List<Match> {
  tokens = matching.tokens_of(text)
  var found = List<Match>()
  for Sought { keys, reason } in sought {
    for span in matching.find(tokens, keys) { found.push(Match { span, reason }) }
  }

  found
}

// Joins the matches that overlap. They have to be in order of their starts.
fn covers_of(matches: [Match]) -> List<Cover> {
  var covers = List<Cover>()
  for Match { span, reason } in matches {
    if covers.is_empty() or covers[covers.size - 1].span.end <= span.start {
      covers.push(Cover { span, reasons: [reason] })
      continue
    }

    // The order of the reasons mustn't hint at what's under the mark.
    edit last = covers[covers.size - 1]
    last.span.end = max(last.span.end, span.end)
    if not last.reasons.has(reason) {
      last.reasons = Reason.all.filter(it => it == reason or last.reasons.has(it))
    }
  }

  covers
}

fn cut(text: Str, covers: [Cover]) -> Marked {
  var marks = List<Mark>()
  for i, cover in covers {
    next = covers.get(i + 1)?.span.start else text.size
    marks.push(Mark { reasons: cover.reasons, rest: text[cover.span.end..next] })
  }

  Marked { start: text[..covers.first()?.span.start else text.size], marks }
}
