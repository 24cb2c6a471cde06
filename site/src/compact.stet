// How the record and the desk show a comment or a note, so that it can't bury the ones after it.
import unicode
import ../../share/marks { Marked }

const max_lines = 60

// Makes each run of blank lines one. If there are still too many lines, it makes them a paragraph.
pub fn compact(typed: Str) -> Text {
  var lines = List<Text>()
  for line in with_plain_breaks(typed).lines() {
    if not line.is_blank() { lines.push(line) } else if lines.last() != "" { lines.push("") }
  }

  if lines.size > max_lines { lines.filter(line => line != "").join(" ") } else { lines.join("\n") }
}

// Does the same to a text that has marks, each of which counts as a word.
pub fn compact_marked(text: Marked) -> Marked {
  // While it's compacted, a star stands in for each mark. No star is dropped, so counting those
  // that were typed tells the two apart.
  typed = [text.start] + text.marks.map(((_, rest)) => rest)
  pieces = compact(typed.join("*")).split('*').list()
  var shown = copy text, from = 0
  for i, part in typed {
    to = from + part.count("*") + 1
    compacted = pieces[from..to].join("*")
    if i == 0 { shown.start = compacted } else { shown.marks[i - 1].1 = compacted }
    from = to
  }

  shown
}

// Pasted text can have any of Unicode's line breaks, and browsers differ in which they draw.
fn with_plain_breaks(text: Str) -> Text {
  unicode
    .split_where(
      text.replace("\r\n", "\n"),
      c => c is '\u{b}' | '\u{c}' | '\r' | '\u{85}' | '\u{2028}' | '\u{2029}',
    )
    .join("\n")
}
