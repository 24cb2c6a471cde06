// Finds a passage in a text. Both are cut into tokens, and only whole tokens are compared, so a
// match can't begin or end inside a word.
import unicode

// Offsets are in bytes, and `end` is just past the last one.
pub data Span { start: Size, end: Size }

// A token is a run of letters and digits, a run of spaces, or any other character. Two are the same
// if their keys are.
pub data Token { span: Span, key: Key }
pub type Key = word(Text) | space | symbol(Char)

// This turns a digit into an emoji, so unlike an accent, it ends a word.
const keycap: Char = '\u{20e3}'

pub fn tokens_of(text: Str) -> List<Token> {
  var tokens = List<Token>()
  for (start, c) in unicode.char_indices(text) {
    // A clerk can't see these, and so can't be expected to type them.
    if unicode.is_default_ignorable(c) { continue }

    end = start + c.utf8_size()
    is_in_word = unicode.is_word_char(c) and c != keycap
    runs_on = match tokens.last()?.key {
      some(:word(_)) => is_in_word
      some(:space) => c.is_space()
      else => false
    }

    if not runs_on {
      key: Key = if is_in_word {
        :word("")
      } else if c.is_space() {
        :space
      } else {
        :symbol(unicode.fold_char(c))
      }

      tokens.push(Token { span: Span { start, end }, key })
    }

    edit token = tokens[tokens.size - 1]
    token.span.end = end

    // Turkish pairs its capital i's differently, and a name has to match in either.
    if edit token.key is :word(letters) {
      letters.push_char(if c is 'İ' | 'ı' { 'i' } else { c })
    }
  }

  for edit token in tokens {
    if edit token.key is :word(letters) { letters = unicode.name_key(letters) }
  }

  tokens
}

// What a passage is compared by. It's empty if the passage is blank.
pub fn keys_of(passage: Str) -> List<Key> {
  var keys = List<Key>()
  for token in take tokens_of(passage) {
    if token.key is not :space or not keys.is_empty() { keys.push(take token.key) }
  }

  if keys.last() is some(:space) { _ = keys.pop() }
  keys
}

// Gives every match, even those that overlap.
pub fn find(tokens: [Token], keys: [Key]) -> List<Span> {
  var found = List<Span>()
  if keys.is_empty() { return found }

  lengths = common_lengths(keys, tokens)
  for i, first in tokens {
    if lengths[keys.size + i] == keys.size {
      found.push(Span { start: first.span.start, end: tokens[i + keys.size - 1].span.end })
    }
  }

  found
}

// Goes through the keys and then the tokens, and says how many of the first keys are repeated from
// each position. This is the Z algorithm, which takes linear time even on one word over and over.
fn common_lengths(keys: [Key], tokens: [Token]) -> List<Size> {
  size = keys.size + tokens.size
  var lengths: List<Size> = [keys.size]

  // Of the repeats so far, this one reaches furthest.
  var from = 0, to = 0
  for i in 1..size {
    var length = if i < to { min(lengths[i - from], to - i) } else { 0 }
    while length < keys.size
        and i + length < size
        and key_at(keys, tokens, i + length) == keys[length] {
      length += 1
    }

    if i + length > to { (from, to) = (i, i + length) }
    lengths.push(length)
  }

  lengths
}

fn key_at(keys: [Key], tokens: [Token], i: Int) -> read Key {
  if i < keys.size { keys[i] } else { tokens[i - keys.size].key }
}
