// What a resident can say of a summary, and how each comment is then counted.

pub table Verdict | label: Str    | meaning: Str {
  fair            | "Fair"        | "It says what I meant."
  partly_fair     | "Partly fair" | "It leaves out or bends something that matters."
  wrong           | "Wrong"       | "That isn't what I said."
}

// The four counts.
pub table Standing | label: Str           | meaning: Str {
  confirmed        | "Confirmed"          | "said their summary is fair"
  disputed         | "Disputed"           | "said it's partly fair or wrong"
  unanswered       | "Unanswered"         | "silence isn't agreement"
  unsummarized     | "Not yet summarized" | "waiting for the clerk"
}

pub table standing_of(is_summarized: Bool, verdict: Verdict?) -> Standing {
  false | _           => :unsummarized
  true  | none        => :unanswered
  true  | some(:fair) => :confirmed
  true  | some(_)     => :disputed
}
