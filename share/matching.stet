// Finds a passage in a text. Both are cut into tokens, and only whole tokens are compared, so a
// match can't begin or end inside a word.
import unicode

// Offsets are in bytes, and `end` is just past the last one.
pub data Span { start: Size, end: Size } where start <= end

// A token is a run of letters and digits, a run of spaces, or any other character with its accents.
// Two are the same if their keys are.
pub data Token { span: Span, key: Key }
pub type Key = word(Text) | space | symbol(Text)

// This turns a digit into an emoji, so unlike an accent, it ends a word.
const keycap: Char = '\u{20e3}'

const dot_above: Char = '\u{307}'

pub fn tokens_of(text: Str) -> List<Token> {
  var tokens = List<Token>()
  for (start, typed) in unicode.char_indices(text) {
    // A clerk can't see these, and so can't be expected to type them.
    if unicode.is_default_ignorable(typed) { continue }

    (c, end) = (counted_as(typed), start + typed.utf8_size())
    is_in_word = unicode.is_word_char(c) and c != keycap
    runs_on = match tokens.last()?.key {
      some(:word(_)) => is_in_word
      some(:space) => c.is_space()
      some(:symbol(_)) => is_in_word and unicode.mark_category(c) is not none
      none => false
    }

    if not runs_on {
      key: Key = if is_in_word { :word("") } else if c.is_space() { :space } else { :symbol("") }
      tokens.push(Token { span: Span { start, end }, key })
    }

    edit token = tokens[tokens.size - 1]
    token.span.end = end
    if edit token.key is :word(chars) | :symbol(chars) { chars.push_char(c) }
  }

  for edit token in tokens {
    if edit token.key is :word(chars) | :symbol(chars) { chars = folded(chars) }
  }

  tokens
}

// A character that has an accent can't go here, since it can also be typed as two.
fn counted_as(c: Char) -> Char {
  match c {
    '\u{2018}' | '\u{2019}' | '\u{2bc}' => '\''
    '\u{2010}'..='\u{2015}' | '\u{2212}' => '-'
    'ı' => 'i'
    else => c
  }
}

// Turkish pairs its capital i's differently, and a name has to match in either. So besides losing
// its capital, an i loses any dot that's among its accents.
fn folded(chars: Str) -> Text {
  if chars.is_ascii() { return chars.lower_ascii() }  // This only saves time.

  var kept = "", is_on_i = false
  for c in unicode.fold_full(unicode.nfd(chars)).chars {
    if unicode.mark_category(c) is none { is_on_i = c == 'i' }
    if not (is_on_i and c == dot_above) { kept.push_char(c) }
  }

  kept
}

// What a passage is compared by. It's empty if the passage is blank.
pub fn keys_of(passage: Str) -> List<Key> {
  var keys = List<Key>()
  for token in take tokens_of(passage) {
    if token.key is not :space or not keys.is_empty() { keys.push(take token.key) }
  }

  if keys.last() is some(:space) { _ = keys.pop() }
  keys
}

// Whether the span is that of some tokens in a row, which have just these keys.
pub spec fn is_match(tokens: [Token], keys: [Key], span: Span) -> Bool {
  any i in 0..tokens.size { is_match_from(tokens, keys, i, span) }
}

spec fn is_match_from(tokens: [Token], keys: [Key], i: Int, span: Span) -> Bool {
  0 <= i < i + keys.size <= tokens.size
    and span.start == tokens[i].span.start
    and span.end == tokens[i + keys.size - 1].span.end
    and every j, key in keys { tokens[i + j].key == key }
}

// Gives every match, even those that overlap.
pub fn find(tokens: [Token], keys: [Key]) -> List<Span> {
  claim every span: Span { result.has(span) == is_match(tokens, keys, span) }

  var found = List<Span>()
  if keys.is_empty() or keys.size > tokens.size { return found }

  lengths = common_lengths(keys, tokens)
  for i, first in tokens {
    invariant every span: Span {
      found.has(span) == any earlier in 0..i { is_match_from(tokens, keys, earlier, span) }
    }

    if lengths[keys.size + i] == keys.size {
      found.push(Span { start: first.span.start, end: tokens[i + keys.size - 1].span.end })
    }
  }

  found
}

// Goes through the keys and then the tokens, and says how many of the first keys are repeated from
// each position. This is the Z algorithm, which takes linear time even on one word over and over.
fn common_lengths(keys: [Key], tokens: [Token]) -> List<Size> {
  require keys.size > 0
  claim result.size == keys.size + tokens.size
  claim every i, length in result { is_common_length(keys, tokens, i, length) }

  size = keys.size + tokens.size
  var lengths: List<Size> = [keys.size]

  // Of the repeats so far, this one reaches furthest.
  var from = 0, to = 0
  for i in 1..size {
    invariant lengths.size == i and 0 <= from < i and (to == 0 or from > 0)
    invariant repeats(keys, tokens, from, to - from)
    invariant every at, length in lengths { is_common_length(keys, tokens, at, length) }

    var length = if i < to { min(lengths[i - from], to - i) } else { 0 }
    while length < keys.size
        and i + length < size
        and key_at(keys, tokens, i + length) == keys[length] {
      invariant repeats(keys, tokens, i, length)

      length += 1
    }

    if i + length > to { (from, to) = (i, i + length) }
    lengths.push(length)
  }

  lengths
}

fn key_at(keys: [Key], tokens: [Token], i: Int) -> read Key {
  if i < keys.size { keys[i] } else { tokens[i - keys.size].key }
}

spec fn repeats(keys: [Key], tokens: [Token], from: Int, length: Int) -> Bool {
  0 <= from <= from + length <= keys.size + tokens.size
    and length <= keys.size
    and every at in from..from + length { key_at(keys, tokens, at) == keys[at - from] }
}

spec fn is_common_length(keys: [Key], tokens: [Token], from: Int, length: Int) -> Bool {
  repeats(keys, tokens, from, length)
    and (length == keys.size
      or from + length == keys.size + tokens.size
      or key_at(keys, tokens, from + length) != keys[length])
}
