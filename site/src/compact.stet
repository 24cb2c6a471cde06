// How the record and the desk show a comment or a note, so that it can't bury the ones after it.
import unicode

const max_lines = 60

// Makes each run of blank lines one. If there are still too many lines, it makes them a paragraph.
pub fn compact(typed: Str) -> Text {
  var lines = List<Text>()
  for line in with_plain_breaks(typed).lines() {
    if not line.is_blank() { lines.push(line) } else if lines.last() != "" { lines.push("") }
  }

  if lines.size > max_lines { lines.filter(line => line != "").join(" ") } else { lines.join("\n") }
}

// Pasted text can have any of Unicode's line breaks, and browsers differ in which they draw.
fn with_plain_breaks(text: Str) -> Text {
  unicode
    .split_where(
      text.replace("\r\n", "\n"),
      c => c is '\u{b}' | '\u{c}' | '\r' | '\u{85}' | '\u{2028}' | '\u{2029}',
    )
    .join("\n")
}
