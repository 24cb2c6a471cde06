// How many comments are in each of the four counts.
import ./standing { Standing }

pub data Tally { confirmed: Size, disputed: Size, unanswered: Size, unsummarized: Size }

pub fn Tally.new(standings: [Standing]) -> Tally {
  // Every comment is in exactly one count, which is its own.
  claim result.confirmed + result.disputed + result.unanswered + result.unsummarized
    == standings.size
  claim every kind: Standing { result.count(kind) == standings.count(it => it == kind) }

  var tally = Tally { confirmed: 0, disputed: 0, unanswered: 0, unsummarized: 0 }
  for next in standings {
    match next {
      :confirmed => tally.confirmed += 1
      :disputed => tally.disputed += 1
      :unanswered => tally.unanswered += 1
      :unsummarized => tally.unsummarized += 1
    }
  }

  tally
}

pub fn Tally.count(self, kind: Standing) -> Size {
  match kind {
    :confirmed => @confirmed
    :disputed => @disputed
    :unanswered => @unanswered
    :unsummarized => @unsummarized
  }
}

pub fn Tally.total(self) -> Int { @confirmed + @disputed + @unanswered + @unsummarized }
