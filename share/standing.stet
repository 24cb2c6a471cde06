// What a resident can say of a summary, and how each comment is then counted.

pub table Verdict | label: Str    | meaning: Str {
  fair            | "Fair"        | "It says what I meant."
  partly_fair     | "Partly fair" | "It leaves out or bends something that matters."
  wrong           | "Wrong"       | "That isn't what I said."
}

// The code and the page ask this. The rules and the claims spell it out for themselves, since they
// check the code.
pub fn is_objection(verdict: Verdict?) -> Bool { verdict is some(:partly_fair | :wrong) }

// The four counts.
pub table Standing | label: Str           | meaning: Str {
  confirmed        | "Confirmed"          | "said their summary is fair"
  disputed         | "Disputed"           | "said it's partly fair or wrong"
  unanswered       | "Unanswered"         | "silence isn't agreement"
  unsummarized     | "Not yet summarized" | "waiting for the clerk"
}

pub table standing_of(is_summarized: Bool, verdict: Verdict?) -> Standing {
  false | _           => :unsummarized
  true  | none        => :unanswered
  true  | some(:fair) => :confirmed
  true  | some(_)     => :disputed
}
