// The scene that the tests of objections, redactions and kept records start from.
import server/scenarios { TestClient }
import ./account { joined }
import ./hearing { Hearing, open_hearing }
import ./state { Wording }
import ./comments

pub data Scene { hearing: Hearing, dana: TestClient, bo: TestClient, sleep: Wording }

// Dana and Bo are under "Sleep.". She has called it wrong, and he has called it fair.
pub fn dana_objects(
  name: Str = "dana",
  words: Str = "dana's words",
  note: Str = "I meant sports.",
) -> Scene {
  hearing = open_hearing()
  dana = joined("dana", full_name: name)
  dana.send(Server.comments.send(hearing.id, words))
  bo = hearing.commenter("bo")
  sleep = hearing.summarize([name, "bo"], "Sleep.")
  hearing.rate(dana, sleep, :wrong, note: note)
  hearing.rate(bo, sleep, :fair)
  Scene { hearing, dana, bo, sleep }
}

// Puts one comment in each of the other two counts: Cy's under "Buses.", and Ed's under no summary.
// Returns Cy and his summary.
pub fn add_cy_and_ed(hearing: Hearing) -> ignorable (TestClient, Wording) {
  (cy, _) = (hearing.commenter("cy"), hearing.commenter("ed"))
  (cy, hearing.summarize(["cy"], "Buses."))
}

// ## Something to withhold

pub const private_words =
  "Tom Reyes had a seizure on bus 14. Tomorrow it could be TOM\nREYES again. Call 555-0142."

// What `withhold_name_and_number` leaves of them.
pub const marked_words =
  "[pupil] had a seizure on bus 14. Tomorrow it could be [pupil] again. Call [private]."

// Her name, her comment and her note each have words that the others lack.
pub fn dana_names_a_pupil() -> Scene {
  dana_objects(name: "Dana Cole", words: private_words, note: "Ask Tom's mother")
}

pub fn withhold_name_and_number(hearing: Hearing) {
  hearing.withhold("Dana Cole", "tom reyes", :identifies_pupil)
  hearing.withhold("Dana Cole", "555-0142", :private_details)
}

pub fn withhold_everything(hearing: Hearing) {
  for passage in [private_words, "Ask Tom's mother", "Dana Cole"] {
    hearing.withhold("Dana Cole", passage, :abuse)
  }
}
