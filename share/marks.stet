// Puts marks in place of the passages that a clerk has withheld. The desk's preview uses this too.
part marks_claims

import ./matching { Span }

pub table Reason   | label: Str {
  identifies_pupil | "identifies a pupil"
  private_details  | "private details"
  abuse            | "abuse"
}

// One or more reasons, with a bit for each. Their order can't hint at what's under a mark.
pub type Reasons = u8 where 1 <= it <= 7

pub table Reason.bit(self) -> Reasons {
  :identifies_pupil => 1
  :private_details  => 2
  :abuse            => 4
}

pub fn Reason.is_in(self, reasons: Reasons) -> Bool { reasons & @bit() != 0 }

pub data Withheld { passage: Text, reason: Reason }

// A text as the public reads it. Marks are kept apart from words, so nothing typed can pass for
// one, and they hold nothing of what they cover.
pub data Marked { start: Text, marks: List<Mark> = [] }

// A mark's reasons, and the words from it to the next. One comment can have thousands, so they're
// kept small, both in memory and as they're sent.
pub type Mark = (Reasons, Text)

// All that a redaction covers, as it was typed and as the public reads it.
pub data Words { author: Text, text: Text, note: Text }
pub data Quote { author: Marked, text: Marked, note: Marked }

pub fn Words.quoted(self, withheld: [Withheld]) -> Quote {
  claim is_true_marking(@author, withheld.map(sought_for), result.author)
  claim is_true_marking(@text, withheld.map(sought_for), result.text)
  claim is_true_marking(@note, withheld.map(sought_for), result.note)

  sought = withheld.map(sought_for)
  Quote {
    author: marked(@author, sought),
    text: marked(@text, sought),
    note: marked(@note, sought),
  }
}

// The record's screen uses this, so that visitors needn't download what `quoted` needs of Unicode.
pub fn Words.unmarked(self) -> Quote {
  Quote {
    author: Marked { start: @author },
    text: Marked { start: @text },
    note: Marked { start: @note },
  }
}

pub fn Quote.has_mark(self) -> Bool {
  not (@author.marks.is_empty() and @text.marks.is_empty() and @note.marks.is_empty())
}

data Sought { keys: List<matching.Key>, reason: Reason }
data Match { span: Span, reason: Reason }

// What one mark covers.
data Cover { span: Span, reasons: Reasons }

fn sought_for(it: Withheld) -> Sought {
  Sought { keys: matching.keys_of(it.passage), reason: it.reason }
}

fn marked(text: Str, sought: [Sought]) -> Marked {
  claim is_true_marking(text, sought, result)

  matches = matches_in(text, sought).sorted_by(it => it.span.start)
  covers = covers_of(matches)
  shown = cut(text, covers)
  prove is_marking_by(text, sought, matches, covers, shown)
  shown
}

fn matches_in(text: Str, sought: [Sought]) -> List<Match> {
  claim every found: Match { result.has(found) == is_sought(text, sought, found) }

  if sought.is_empty() { return [] }
  tokens = matching.tokens_of(text)
  sought.flat_map(it => matches_of(tokens, it))
}

fn matches_of(tokens: [matching.Token], sought: Sought) -> List<Match> {
  claim every found: Match {
    result.has(found)
      == (found.reason == sought.reason and matching.is_match(tokens, sought.keys, found.span))
  }

  matching.find(tokens, sought.keys).map(span => Match { span, reason: sought.reason })
}

// Joins the matches that overlap.
fn covers_of(matches: [Match]) -> List<Cover> {
  proved require every i in 1..matches.size { matches[i - 1].span.start <= matches[i].span.start }
  claim are_covers_of(matches, result)

  var covers = List<Cover>()
  for i, Match { span, reason } in matches {
    invariant are_covers_of(matches[..i], covers)
    invariant covers.is_empty()
      or (i > 0 and covers[covers.size - 1].span.start <= matches[i - 1].span.start)

    if covers.is_empty() or covers[covers.size - 1].span.end <= span.start {
      covers.push(Cover { span, reasons: reason.bit() })
      continue
    }

    edit last = covers[covers.size - 1]
    last.span.end = max(last.span.end, span.end)
    last.reasons |= reason.bit()
  }

  covers
}

fn cut(text: Str, covers: [Cover]) -> Marked {
  claim is_cut_at(text, covers, result)

  Marked {
    start: text[..start_of(text, covers, 0)],
    marks: List.filled_by(
      covers.size,
      i => (covers[i].reasons, Text(text[covers[i].span.end..start_of(text, covers, i + 1)])),
    ),
  }
}

fn start_of(text: Str, covers: [Cover], i: Int) -> Size { covers.get(i)?.span.start else text.size }
