import ../../share/marks { Mark, Reasons }

fn rows(count: Size, between: Str) -> Text { List.filled(count, Text("x")).join(between) }

test compact {
  ""                                     => ""
  "a\nb\n\n  c"                          => "a\nb\n\n  c"
  "a\n \n\t\n\u{a0}\u{200b}\nb"          => "a\n\nb"
  "\n\n\na"                              => "\na"
  "a\r\nb\r\n\r\n\r\nc"                  => "a\nb\n\nc"
  "a\u{2028}\u{2029}\u{85}\u{b}\u{c}\rb" => "a\n\nb"
}

test "sixty lines stay, and sixty-one are a paragraph" {
  expect compact(rows(60, "\n")) == rows(60, "\n")
  expect compact("{rows(60, "\n")}\n") == rows(60, "\n")
  expect compact(rows(61, "\n")) == rows(61, " ")

  // A run of blank lines counts as one line.
  expect compact("x\n{rows(30, "\n\n\n")}") == "x\n{rows(30, "\n\n")}"
  expect compact(rows(31, "\n\n\n")) == rows(31, " ")
}

table Piece  | text: Str {
  word       | "word"
  other_word | "señor"
  space      | " "
  wide_space | "\u{3000}"
  line_feed  | "\n"
  carriage   | "\r"
  separator  | "\u{2028}"
  star       | "*"
}

test "every word is kept in order, in at most sixty lines" (pieces: List<Piece>, repeats: u8) {
  typed = pieces.map(piece => piece.text).join("").repeat(repeats)
  shown = compact(typed)
  expect unicode.words(shown) == unicode.words(typed)

  lines = shown.lines()
  expect lines.size <= 60 and not shown.contains("\r") and not shown.contains("\u{2028}")
  for i in 1..lines.size { expect not (lines[i - 1].is_blank() and lines[i].is_blank()) }
}

fn with_marks_as_words(text: Marked) -> Text {
  text.start + text.marks.map(((reasons, rest)) => "[{reasons}]{rest}").join("")
}

test "a mark is treated as a word" (start: List<Piece>, rests: List<(Reasons, List<Piece>)>) {
  text = Marked {
    start: start.map(piece => piece.text).join(""),
    marks: rests.map(((reasons, rest)) => (reasons, rest.map(piece => piece.text).join(""))),
  }

  expect with_marks_as_words(compact_marked(text)) == compact(with_marks_as_words(text))
}

test "lines are counted across marks" {
  (count, between) = each((60, "\n"), (61, " "))
  mark: Mark = (4, "\n")
  text = Marked { start: "", marks: List.filled(count, mark) }
  expect with_marks_as_words(compact_marked(text)) == List.filled(count, Text("[4]")).join(between)
}
