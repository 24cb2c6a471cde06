// The setting that most scenes share: a clerk, and a proposal that's open for comment.
import server/scenarios { TestClient }
import ./account { joined }
import ./comments
import ./people { invited }
import ./proposals { post_proposal }

pub data Hearing { clerk: TestClient, id: Text }

pub fn open_hearing() -> Hearing {
  (clerk, _) = invited("clerk", :clerk)
  Hearing { id: post_proposal(clerk), clerk }
}

pub fn Hearing.record_page(self) -> Text { "/proposals/{@id}" }
pub fn Hearing.comment_page(self) -> Text { "/proposals/{@id}/my-comment" }

// Returns a new resident, who has sent the comment "NAME's words".
pub fn Hearing.commenter(self, name: Str) -> TestClient {
  resident = joined(name)
  resident.send(Server.comments.send(@id, "{name}'s words"))
  resident
}
