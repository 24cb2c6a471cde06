fn matches(text: Str, passage: Str) -> List<Text> {
  find(tokens_of(text), keys_of(passage)).map(span => Text(text[span.start..span.end]))
}

test "capitals and spacing are ignored" {
  expect matches("Tom Reyes, TOM\r\n\u{a0}REYES, TomReyes", " tom \t reyes\n")
    == ["Tom Reyes", "TOM\r\n\u{a0}REYES"]
  expect matches("Weiß, WEISS", "weiss") == ["Weiß", "WEISS"]
  expect matches("İpek Yılmaz, IPEK YILMAZ", "ipek yilmaz") == ["İpek Yılmaz", "IPEK YILMAZ"]
  expect matches("ΝΙΚΟΣ", "νικος") == ["ΝΙΚΟΣ"]
}

test "a match can't begin or end inside a run of letters and digits" {
  expect matches("Tom's Tomorrow atom Tom2 Tomé (tom) _Tom_", "Tom") == ["Tom", "tom", "Tom"]
  expect matches("555-0142 1555-0142 555-01423", "555-0142") == ["555-0142"]
  expect matches("1\u{fe0f}\u{20e3}Tom", "Tom") == ["Tom"]
  expect matches("Tom's", "'s") == ["'s"]
}

test "accents count, however they were typed" {
  expect matches("José Jose\u{301} Jose", "JOSÉ") == ["José", "Jose\u{301}"]
  expect matches("José Jose\u{301} Jose", "jose") == ["Jose"]
}

test "each character that Unicode can spell two ways is the same in both, whatever is around it" {
  for code in 0..=0x2ffff {
    c = Char.of(u32(code)) else continue
    if unicode.nfd("{c}") == "{c}" { continue }
    for (before, after) in [("", ""), ("a", "b"), ("(", "\u{323}"), (" ", "\u{307}b")] {
      text: Text = "{before}{c}{after}"
      expect keys_of(text) == keys_of(unicode.nfd(text))
    }
  }
}

test "the apostrophes are one character, the hyphens are another, and no other is either" {
  alike =
    each("'\u{2018}\u{2019}\u{2bc}", "-\u{2010}\u{2011}\u{2012}\u{2013}\u{2014}\u{2015}\u{2212}")
  keys = keys_of("a{alike[..1]}b")
  for code in 0..=0xffff {
    c = Char.of(u32(code)) else continue
    expect (keys_of("a{c}b") == keys) == alike.contains("{c}")
  }
}

test "what can't be seen doesn't stop a match" {
  expect matches("❤\u{fe0f}Tom \u{200b} Re\u{ad}yes", "Tom Reyes") == ["Tom \u{200b} Re\u{ad}yes"]
  expect matches("Call 555-0142", "\u{202a}555-0142\u{202c}") == ["555-0142"]
}

test "matches may overlap" {
  expect find(tokens_of("ha ha ha"), keys_of("ha ha"))
    == [Span { start: 0, end: 5 }, Span { start: 3, end: 8 }]
}

test "a blank passage matches nothing" {
  expect matches("a \u{200b} b", each("", " ", "\n\u{a0}", "\u{200b} \u{ad}")).is_empty()
}

// ## A slow model, from the rules' own words

// Presses that count as the same have the same `plain`.
pub table Press       | text: Str  | plain: Str | is_in_word: Bool {
  a                   | "a"        | "a"        | true
  capital_a           | "A"        | "a"        | true
  accented            | "é"        | "é"        | true
  accented_apart      | "E\u{301}" | "é"        | true
  i                   | "i"        | "i"        | true
  dotted_i            | "\u{130}"  | "i"        | true
  dotted_i_apart      | "I\u{307}" | "i"        | true
  digit               | "1"        | "1"        | true
  space               | " "        | " "        | false
  line_break          | "\n"       | " "        | false
  dash                | "-"        | "-"        | false
  en_dash             | "\u{2013}" | "-"        | false
  apostrophe          | "'"        | "'"        | false
  modifier_apostrophe | "\u{2bc}"  | "'"        | false
  equals              | "="        | "="        | false
  unequal             | "\u{2260}" | "≠"        | false
  unequal_apart       | "=\u{338}" | "≠"        | false
}

pub fn typed(presses: [Press]) -> Text { presses.map(press => press.text).join("") }

fn is_blank(press: Press) -> Bool { press is :space | :line_break }

fn plain(presses: [Press]) -> Text {
  presses.map(it => it.plain).join("").words().list().join(" ")
}

// Types each press in the next of the ways that count as the same.
fn retyped(presses: [Press]) -> List<Press> {
  presses.map(press => {
    alike = Press.all.filter(it => it.plain == press.plain)
    alike.first_where(it => Int(it) > Int(press)) else alike[0]
  })
}

pub fn slow_find(text: [Press], passage: [Press]) -> List<Span> {
  var found = List<Span>()
  for start in 0..text.size {
    for end in start + 1..=text.size {
      cuts_a_word = [start, end].any(
        at => 0 < at < text.size and text[at - 1].is_in_word and text[at].is_in_word
      )
      if cuts_a_word or is_blank(text[start]) or is_blank(text[end - 1]) { continue }
      if plain(text[start..end]) == plain(passage) {
        found.push(Span { start: typed(text[..start]).size, end: typed(text[..end]).size })
      }
    }
  }

  found
}

// A random passage would seldom match, so it's cut from the text, which is typed in two ways.
test "it finds just what a slow search does" (half: List<Press>, from: u8, length: u8) {
  text = half[..min(half.size, 15)] + retyped(half[..min(half.size, 15)])
  rest = text[Int(from) % (text.size + 1)..]
  passage = rest[..Int(length) % (rest.size + 1)]
  expect find(tokens_of(typed(text)), keys_of(typed(passage))) == slow_find(text, passage)
}
