// Finds a passage in a text. Both are cut into tokens, and only whole tokens are compared, so a
// match can't begin or end inside a word.
import unicode

// Offsets are in bytes, and `end` is just past the last one.
pub data Span { start: Size, end: Size }

// A token is a run of letters and digits, a run of spaces, or any other character. Two are the same
// if their keys are.
pub data Token { span: Span, key: Text }

type Kind = word | space | symbol

pub fn tokens_of(text: Str) -> List<Token> {
  var tokens = List<Token>(), last = Kind.symbol
  for (start, c) in unicode.char_indices(text) {
    // A clerk can't see these, and so can't be expected to type them.
    if unicode.is_default_ignorable(c) { continue }

    kind: Kind = if c.is_space() {
      :space
    } else if unicode.is_word_char(c) {
      :word
    } else {
      :symbol
    }

    end = start + c.utf8_size()
    if kind != last or kind is :symbol {
      tokens.push(Token { span: Span { start, end }, key: if kind is :space { " " } else { "" } })
    }

    edit token = tokens[tokens.size - 1]
    token.span.end = end

    // Turkish pairs its capital i's differently, and a name has to match in either.
    if kind is not :space {
      token.key.push_char(if c is 'İ' | 'ı' { 'i' } else { c })
    }

    last = kind
  }

  for edit token in tokens {
    if token.key != " " { token.key = unicode.name_key(token.key) }
  }

  tokens
}

// What a passage is compared by. It's empty if the passage is blank.
pub fn keys_of(passage: Str) -> List<Text> {
  var keys = tokens_of(passage).map(token => token.key)
  if keys.last() == " " { _ = keys.pop() }
  if keys.first() == " " { keys.remove(0) }
  keys
}

// Gives every match, even those that overlap.
pub fn find(tokens: [Token], keys: [Text]) -> List<Span> {
  var found = List<Span>()
  if keys.is_empty() { return found }

  repeats = prefix_repeats(keys.map(key => key[..]) + tokens.map(token => token.key[..]))
  for i, first in tokens {
    if repeats[keys.size + i] >= keys.size {
      found.push(Span { start: first.span.start, end: tokens[i + keys.size - 1].span.end })
    }
  }

  found
}

// For each position, how many keys from there on repeat the list's beginning. This is the
// Z algorithm, which takes linear time even on a comment that says one word over and over.
fn prefix_repeats(keys: [Str]) -> List<Size> {
  var repeats = List<Size>()

  // Of the repeats so far, this one reaches furthest.
  var from = 0, to = 0
  for i in 0..keys.size {
    var length = if i == 0 {
      keys.size
    } else if i < to {
      min(repeats[i - from], to - i)
    } else {
      0
    }

    while i + length < keys.size and keys[i + length] == keys[length] { length += 1 }
    if i > 0 and i + length > to { (from, to) = (i, i + length) }
    repeats.push(length)
  }

  repeats
}
