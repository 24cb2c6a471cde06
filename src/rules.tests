// These tests break each rule on purpose. The mutations never do, so nothing else would notice if a
// rule were weakened or removed.
import server/private_rows { Private }
import ../share/standing { Verdict }
import ./state { Comment, PastWording, Proposal, Rating, Summary }

const start = Moment.epoch()
const anns: state.CommentKey = ("late", "ann")
const deadline = start + 24h

// Ann's comment is under the summary "sleep", which she calls wrong. Nothing is under "buses".
fn sample_state() -> State {
  var db = State {}
  db.proposals.insert("late", Proposal {
    title: "Start later",
    description: "At 9.",
    closes_at: deadline,
  })

  put_comment(edit db, "ann", "Yes, please.")
  for id in ["sleep", "buses"] { db.summaries.insert(("late", id), Summary { text: id }) }
  db.placements.insert(anns, "sleep")
  db.ratings.insert(anns, rating_of("sleep", :wrong))
  db
}

fn rating_of(summary_id: Str, verdict: Verdict) -> Rating {
  Rating { wording: Summary { text: summary_id }.wording(summary_id), verdict, note: "" }
}

fn put_comment(edit db: State, author_id: Str, text: Str) {
  db.comments.put(("late", author_id), Private(author_id, Comment { text, written_at: start }))
  db.placements.remove(("late", author_id))
  db.ratings.remove(("late", author_id))
}

fn withdraw_anns(edit db: State) {
  db.comments.remove(anns)
  db.placements.remove(anns)
  db.ratings.remove(anns)
}

// Returns whether the rules let this user make this edit to the sample. A user who is named after a
// role has it, and any other is a resident.
fn is_allowed(user_id: Str, now: Moment = start, make_edit: fn(edit State)) -> Bool {
  (before, role) = (sample_state(), Role.from_name(user_id) else :resident)
  var after = copy before, tx = saved_state.fake_tx(user_id, now, role.rank())
  make_edit(edit after)
  saved_state.run_rules(before, after, edit tx)
  tx.broken_rule is none
}

test "only an admin can set someone else's name" {
  expect is_allowed(each("ann", "admin"), db => db.names.put("ann", "Ann"))
  expect not is_allowed(each("bo", "clerk"), db => db.names.put("ann", "Ann"))
}

test "only a clerk can change a proposal" {
  changed = Proposal { title: "Start earlier", description: "At 7.", closes_at: deadline }
  id = each("late", "new")
  expect is_allowed(each("clerk", "admin"), db => db.proposals.put(id, changed))
  expect not is_allowed(each("ann", "board_member"), db => db.proposals.put(id, changed))
}

test "a proposal that has comments stays" {
  expect not is_allowed("clerk", db => db.proposals.remove("late"))
}

test "only its author can change a comment" {
  expect is_allowed("ann", db => put_comment(edit db, "ann", "No."))
  expect is_allowed("ann", db => withdraw_anns(edit db))
  other = each("bo", "clerk", "admin")
  expect not is_allowed(other, db => put_comment(edit db, each("ann", "zed"), "No."))
  expect not is_allowed(other, db => withdraw_anns(edit db))
}

test "only a resident can send a comment" {
  expect is_allowed("zed", db => put_comment(edit db, "zed", "No."))
  official = each("board_member", "clerk", "admin")
  expect not is_allowed(official, db => put_comment(edit db, official, "No."))
}

test "comments are fixed at the deadline" {
  author = each("ann", "zed")
  expect is_allowed(author, deadline - 1ms, db => put_comment(edit db, author, "No."))
  expect not is_allowed(author, deadline, db => put_comment(edit db, author, "No."))
  expect not is_allowed("ann", deadline, db => withdraw_anns(edit db))
}

test "a changed comment starts over" {
  expect not is_allowed("ann", db => {
    put_comment(edit db, "ann", "No.")
    if each(true, false) {
      db.placements.put(anns, "sleep")
    } else {
      db.ratings.put(anns, rating_of("sleep", :wrong))
    }
  })
}

test "only a clerk can summarize" {
  user = each("clerk", "ann", "board_member")
  expect is_allowed(user, db => db.summaries.put(("late", "new"), Summary { text: "New." }))
    == (user == "clerk")
  expect is_allowed(user, db => db.summaries.remove(("late", "buses"))) == (user == "clerk")
  expect is_allowed(user, db => db.placements.put(anns, "buses")) == (user == "clerk")
}

test "a clerk can't unsummarize a comment" {
  expect not is_allowed("clerk", db => db.placements.remove(anns))
}

test "a placement has a comment and a summary" {
  expect not is_allowed("clerk", db => db.placements.put(anns, "missing"))
  expect not is_allowed("clerk", db => db.placements.put(("late", "zed"), "sleep"))
  expect not is_allowed("clerk", db => db.summaries.remove(("late", "sleep")))
}

test "only its author can change a rating" {
  user = each("ann", "bo", "clerk", "admin")
  expect is_allowed(user, db => db.ratings.put(anns, rating_of("sleep", :fair))) == (user == "ann")
  expect is_allowed(user, db => db.ratings.remove(anns)) == (user == "ann")
}

test "a rating is of the summary over one's own comment" {
  expect not is_allowed("ann", db => db.ratings.put(anns, rating_of("buses", :fair)))
  expect not is_allowed("zed", db => db.ratings.put(("late", "zed"), rating_of("sleep", :fair)))

  var misquoted = rating_of("sleep", :fair)
  misquoted.wording.text = "Other words."
  expect not is_allowed("ann", db => db.ratings.put(anns, misquoted))
}

test "a summary keeps its earlier wordings" {
  text = each("sleep", "something else")
  past = PastWording { text, replaced_at: start, confirmed: 0, disputed: 1 }
  reworded = Summary { text: "Rest.", earlier: [past] }
  expect is_allowed("clerk", db => db.summaries.put(("late", "sleep"), reworded))
    == (text == "sleep")
  expect not is_allowed("clerk", db => db.summaries.put(("late", "sleep"), Summary {
    text: "Rest.",
  }))
}

// Another rule stops a mutation from saving one, so this asks the check that a start would make.
test "no rating is of a wording that's yet to be written" {
  before = sample_state()
  var after = copy before, rating = rating_of("sleep", :fair)
  rating.wording.revision = each(0, 1)
  after.ratings.put(anns, rating)
  expect ratings_are_not_ahead(before, after) == (rating.wording.revision == 0)
}
