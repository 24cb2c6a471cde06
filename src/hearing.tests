// The setting that most scenes share: a clerk, and a proposal that's open for comment.
import calls { Seen }
import server/scenarios { TestClient }
import ../share/standing { Standing, Verdict }
import ./account { joined }
import ./comments
import ./desk { Desk }
import ./people { invited }
import ./proposals { post_proposal }
import ./ratings
import ./summaries { Pick, SummaryText, Wording }

pub data Hearing { clerk: TestClient, id: Text }

pub fn open_hearing() -> Hearing {
  (clerk, _) = invited("clerk", :clerk)
  Hearing { id: post_proposal(clerk), clerk }
}

pub fn Hearing.record_page(self) -> Text { "/proposals/{@id}" }
pub fn Hearing.comment_page(self) -> Text { "/proposals/{@id}/my-comment" }

// Returns a new resident, who has sent the comment "NAME's words".
pub fn Hearing.commenter(self, name: Str) -> TestClient {
  resident = joined(name)
  resident.send(Server.comments.send(@id, "{name}'s words"))
  resident
}

pub fn Hearing.desk(self) -> Desk { @clerk.send(Server.desk.get(@id)) }

pub fn Hearing.picks(self, authors: [Str]) -> Seen<List<Pick>> {
  Seen.of(
    @desk().comments.filter(comment => authors.has(comment.author)).map(comment => comment.pick)
  )
}

pub fn Hearing.summarize(self, authors: [Str], text: SummaryText) -> Wording {
  @clerk.send(Server.summaries.add(@id, @picks(authors), text))
}

pub fn Hearing.move(self, authors: [Str], target: Wording) {
  @clerk.send(Server.summaries.move_under(@id, @picks(authors), Seen.of(target)))
}

pub fn Hearing.rate(
  self,
  resident: TestClient,
  wording: Wording,
  verdict: Verdict,
  note: Str = "",
) {
  resident.send(Server.ratings.give(@id, Seen.of(wording), verdict, note))
}

// Where each comment stands, in the order of their authors' names.
pub fn Hearing.standings(self) -> List<Standing> {
  @desk().comments.sorted_by(comment => comment.author).map(comment => comment.standing)
}
