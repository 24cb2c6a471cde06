// What a summary's ratings tell the clerk to do about it.
import ./standing { Verdict, is_objection }

// The most pressing comes first.
pub table Advice | label: Str            | reason: Str {
  split          | "Needs splitting"     | "It fits some of these people, and others say it's wrong. Give those a summary of their own."
  rewrite        | "Needs rewriting"     | "The wording misses something. Read what they say below, and try again."
  wait           | "Waiting for answers" | "Nobody has objected to these words, but not everyone has answered."
  keep           | "Confirmed by all"    | "Everyone under it says that it's fair."
  remove         | "Empty"               | "No comments are under it any more."
}

pub fn Advice.needs_work(self) -> Bool { self is :split | :rewrite }

// Takes a verdict for each comment under the summary, which is none if its author hasn't answered.
pub fn advise(verdicts: [Verdict?]) -> Advice {
  // No objection goes unflagged, however many others agree, and nothing is flagged without one.
  claim (result is :split | :rewrite)
    == any verdict in verdicts { verdict is some(:partly_fair | :wrong) }

  // It needs splitting when it fits one of its people and is wrong for another.
  claim (result is :split) == (verdicts.has(some(:fair)) and verdicts.has(some(:wrong)))

  // Silence never settles a summary.
  claim (result is :keep)
    == (verdicts.size > 0 and every verdict in verdicts { verdict is some(:fair) })

  if verdicts.is_empty() { return :remove }
  if verdicts.has(some(:wrong)) and verdicts.has(some(:fair)) { return :split }
  if verdicts.any(is_objection) { return :rewrite }
  if verdicts.has(none) { :wait } else { :keep }
}

expect advise([some(:fair), some(:wrong), none]) is :split
expect advise([some(:fair), some(:partly_fair)]) is :rewrite
expect advise([some(:wrong), none]) is :rewrite
expect advise([some(:fair), none]) is :wait
expect advise([]) is :remove
