fn matches(text: Str, passage: Str) -> List<Text> {
  find(tokens_of(text), keys_of(passage)).map(span => Text(text[span.start..span.end]))
}

test "capitals and spacing are ignored" {
  expect matches("Tom Reyes, TOM\r\n\u{a0}REYES, TomReyes", " tom \t reyes\n")
    == ["Tom Reyes", "TOM\r\n\u{a0}REYES"]
  expect matches("Weiß, WEISS", "weiss") == ["Weiß", "WEISS"]
  expect matches("İpek Yılmaz, IPEK YILMAZ", "ipek yilmaz") == ["İpek Yılmaz", "IPEK YILMAZ"]
  expect matches("ΝΙΚΟΣ", "νικος") == ["ΝΙΚΟΣ"]
}

test "a match can't begin or end inside a run of letters and digits" {
  expect matches("Tom's Tomorrow atom Tom2 Tomé (tom) _Tom_", "Tom") == ["Tom", "tom", "Tom"]
  expect matches("555-0142 1555-0142 555-01423", "555-0142") == ["555-0142"]
  expect matches("1\u{fe0f}\u{20e3}Tom", "Tom") == ["Tom"]
  expect matches("Tom's", "'s") == ["'s"]
}

test "accents count, however they were typed" {
  expect matches("José Jose\u{301} Jose", "JOSÉ") == ["José", "Jose\u{301}"]
  expect matches("José Jose\u{301} Jose", "jose") == ["Jose"]
}

test "what can't be seen doesn't stop a match" {
  expect matches("❤\u{fe0f}Tom \u{200b} Re\u{ad}yes", "Tom Reyes") == ["Tom \u{200b} Re\u{ad}yes"]
  expect matches("Call 555-0142", "\u{202a}555-0142\u{202c}") == ["555-0142"]
}

test "matches may overlap" {
  expect find(tokens_of("ha ha ha"), keys_of("ha ha"))
    == [Span { start: 0, end: 5 }, Span { start: 3, end: 8 }]
}

test "a blank passage matches nothing" {
  expect matches("a \u{200b} b", each("", " ", "\n\u{a0}", "\u{200b} \u{ad}")).is_empty()
}

// ## A slow model, from the rules' own words

pub table Press | text: Str {
  a             | "a"
  capital_a     | "A"
  accented      | "é"
  digit         | "1"
  space         | " "
  line_break    | "\n"
  dash          | "-"
}

pub fn typed(presses: [Press]) -> Text { presses.map(press => press.text).join("") }

fn is_blank(press: Press) -> Bool { press is :space | :line_break }
fn is_in_word(press: Press) -> Bool { press is :a | :capital_a | :accented | :digit }
fn plain(presses: [Press]) -> Text { typed(presses).lower_ascii().words().list().join(" ") }

pub fn slow_find(text: [Press], passage: [Press]) -> List<Span> {
  var found = List<Span>()
  for start in 0..text.size {
    for end in start + 1..=text.size {
      cuts_a_word = [start, end].any(
        at => 0 < at < text.size and is_in_word(text[at - 1]) and is_in_word(text[at])
      )
      if cuts_a_word or is_blank(text[start]) or is_blank(text[end - 1]) { continue }
      if plain(text[start..end]) == plain(passage) {
        found.push(Span { start: typed(text[..start]).size, end: typed(text[..end]).size })
      }
    }
  }

  found
}

// A random passage would seldom match, so it's cut from the text, which is written out twice.
test "it finds just what a slow search does" (half: List<Press>, from: u8, length: u8) {
  text = half[..min(half.size, 15)] + half[..min(half.size, 15)]
  rest = text[Int(from) % (text.size + 1)..]
  passage = rest[..Int(length) % (rest.size + 1)]
  expect find(tokens_of(typed(text)), keys_of(typed(passage))) == slow_find(text, passage)
}
