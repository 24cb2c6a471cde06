// What it means for a text to be marked truly. None of this runs.
part of marks

// The text is cut at the covers of its matches.
spec fn is_true_marking(text: Str, sought: [Sought], shown: Marked) -> Bool {
  any matches: List<Match> {
    any covers: List<Cover> { is_marking_by(text, sought, matches, covers, shown) }
  }
}

spec fn is_marking_by(
  text: Str,
  sought: [Sought],
  matches: [Match],
  covers: [Cover],
  shown: Marked,
) -> Bool {
  are_the_matches = every found: Match { matches.has(found) == is_sought(text, sought, found) }
  are_the_matches and are_covers_of(matches, covers) and is_cut_at(text, covers, shown)
}

spec fn is_sought(text: Str, sought: [Sought], found: Match) -> Bool {
  any it in sought {
    it.reason == found.reason and matching.is_match(matching.tokens_of(text), it.keys, found.span)
  }
}

// They hide every match and nothing else, and give the reasons of just the matches under them.
spec fn are_covers_of(matches: [Match], covers: [Cover]) -> Bool {
  (every found in matches {
    any cover in covers { is_under(found, cover) }
  }) and every cover in covers { is_called_for(matches, cover) }
}

spec fn is_called_for(matches: [Match], cover: Cover) -> Bool {
  hides_only_matches = every at in cover.span.start..cover.span.end {
    any found in matches { found.span.start <= at < found.span.end }
  }

  hides_only_matches and every reason: Reason {
    if reason.is_in(cover.reasons) {
      any found in matches { found.reason == reason and is_under(found, cover) }
    }
  }
}

spec fn is_under(found: Match, cover: Cover) -> Bool {
  cover.span.start <= found.span.start
    and found.span.end <= cover.span.end
    and found.reason.is_in(cover.reasons)
}

// There's a mark for each cover, and just the words between them, in order and as they were typed.
spec fn is_cut_at(text: Str, covers: [Cover], shown: Marked) -> Bool {
  shown.marks.size == covers.size
    and is_slice(text, 0, covers.first()?.span.start else text.size, shown.start)
    and every i, cover in covers {
      next = covers.get(i + 1)?.span.start else text.size
      shown.marks[i].0 == cover.reasons and is_slice(text, cover.span.end, next, shown.marks[i].1)
    }
}

spec fn is_slice(text: Str, from: Int, to: Int, part: Str) -> Bool {
  0 <= from <= to <= text.size and part.bytes == text.bytes[from..to]
}
