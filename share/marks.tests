import ./matching { Press, slow_find, typed }

// Writes each mark short, such as [pupil], or [pupil+abuse] for two reasons.
fn written(text: Marked) -> Text {
  var all = copy text.start
  for (reasons, rest) in text.marks {
    all += "[{Reason.all.filter(it => it.is_in(reasons)).map(short_name).join("+")}]{rest}"
  }

  all
}

table short_name(reason: Reason) -> Str {
  :identifies_pupil => "pupil"
  :private_details  => "private"
  :abuse            => "abuse"
}

fn as_quoted(text: Str, withheld: [Withheld]) -> Marked {
  Words { author: "", text, note: "" }.quoted(withheld).text
}

fn shown(text: Str, withheld: [(Str, Reason)]) -> Text {
  written(as_quoted(text, withheld.map(((passage, reason)) => Withheld { passage, reason })))
}

test "every match is replaced, and the rest is left as it was typed" {
  expect shown(" Tom\n\nand TOM's ", [("tom", :identifies_pupil)]) == " [pupil]\n\nand [pupil]'s "
  expect shown("Tomorrow", [("tom", :abuse)]) == "Tomorrow"
  expect shown("", [("tom", :abuse)]) == ""
}

test "a match in the name, the comment or the note is enough for a mark" {
  (words, passage) = (Words { author: "a", text: "b", note: "c" }, each("a", "b", "c", "a b"))
  quote = words.quoted([Withheld { passage, reason: :abuse }])
  expect [quote.author, quote.text, quote.note].map(written)
    == ["a", "b", "c"].map(it => Text(if it == passage { "[abuse]" } else { it }))
  expect quote.has_mark() == (passage != "a b")
}

test "overlapping matches are one mark, which gives each reason once" {
  expect shown("a b c d e", [("a b", :abuse), ("c d", :abuse), ("b c", :identifies_pupil)])
    == "[pupil+abuse] e"
  expect shown("a b c d", [("a b c", :private_details), ("b", :abuse)]) == "[private+abuse] d"
  expect shown("ha ha ha!", [("ha ha", :abuse)]) == "[abuse]!"
}

test "matches that only touch stay apart" {
  expect shown("Tom's", [("Tom", :identifies_pupil), ("'s", :abuse)]) == "[pupil][abuse]"
}

test "a mark says nothing of the length of what it covers" {
  long = "Tom Reyes\n".repeat(400)
  expect as_quoted("Ask {long}now", [Withheld { passage: long, reason: :abuse }])
    == as_quoted("Ask Al\nnow", [Withheld { passage: "Al", reason: :abuse }])
}

// Goes a byte at a time, and starts a new mark wherever no match runs on from the byte before.
fn slow_marked(text: Str, matches: [Match]) -> Text {
  var before = List<u8>(), marks = List<(Set<Reason>, List<u8>)>()
  for at, byte in text.bytes {
    over = matches.filter(it => it.span.start <= at < it.span.end)
    if over.is_empty() {
      if marks.is_empty() { before.push(byte) } else { marks[marks.size - 1].1.push(byte) }
      continue
    }

    if over.all(it => it.span.start == at) { marks.push((Set(), [])) }
    for it in over { marks[marks.size - 1].0.add(it.reason) }
  }

  before.utf8_lossy()
    + marks
      .map(
        ((
          reasons,
          rest,
        )) => "[{Reason.all.filter(it => reasons.has(it)).map(short_name).join("+")}]{rest.utf8_lossy()}"
      )
      .join("")
}

test "the marks are those of a slow model" (half: List<Press>, cuts: List<(u8, u8, Reason)>) {
  text = half[..min(half.size, 10)] + half[..min(half.size, 10)]
  var withheld = List<Withheld>(), matches = List<Match>()
  for (from, length, reason) in cuts[..min(cuts.size, 20)] {
    rest = text[Int(from) % (text.size + 1)..]
    passage = rest[..min(Int(length) % 6, rest.size)]
    withheld.push(Withheld { passage: typed(passage), reason })
    matches += slow_find(text, passage).map(span => Match { span, reason })
  }

  expect written(as_quoted(typed(text), withheld)) == slow_marked(typed(text), matches)
}

test "no text or passage makes it panic" (text: Text, passage: Text) {
  withheld = [passage, text].map(it => Withheld { passage: it, reason: :abuse })
  expect as_quoted(text, withheld).marks.is_empty() == matching.keys_of(text).is_empty()
}
