// These tests break each rule on purpose. The mutations never do, so nothing else would notice if a
// rule were weakened or removed.
import server/private_rows { Private }
import ../share/marks { Withheld }
import ../share/standing { Verdict }
import ../share/tally { Tally }
import ./state {
  Comment, KeptAnswer, KeptNote, KeptObjection, KeptRecord, PastWording, Proposal, ProposalChange,
  Rating, Redaction, Redactions, Summary, Wording,
}

const start = Moment.epoch()
const anns: state.CommentKey = ("late", "ann")
const deadline = start + 24h

// Ann's comment is under the summary "sleep", which she calls wrong, and has a redaction. Nothing
// is under "buses". The other proposal has no comments now, an entry in its history, and a reworded
// summary. Each has a kept record.
fn sample_state() -> State {
  var db = State {}
  for id in ["late", "pool"] {
    db.proposals.insert(id, Proposal { title: id, description: "Soon.", closes_at: deadline })
    db.kept_records.insert((id, "first"), kept_record())
  }

  put_comment(edit db, "ann", "Yes, please.")
  for id in ["sleep", "buses"] { db.summaries.insert(("late", id), Summary { text: id }) }
  db.placements.insert(anns, "sleep")
  db.ratings.insert(anns, rating_of("sleep", :wrong))
  db.redactions.insert(anns, withholding("please"))
  db.summaries.insert(("pool", "swimming"), reworded("swim"))
  db.history.insert(("pool", 0), title_was("swimming"))
  db
}

fn kept_record(kept_at: Moment = start) -> KeptRecord {
  KeptRecord { kept_at, title: "Later", description: "Soon.", tally: Tally([]), summaries: [] }
}

fn delete_pool(edit db: State) {
  db.proposals.remove("pool")
  db.kept_records.remove(("pool", "first"))
}

fn retitle(edit db: State, id: Str) {
  db.proposals.put(id, Proposal { title: "Earlier", description: "Soon.", closes_at: deadline })
  if id == "late" { db.history.insert(("late", 0), title_was("late")) }
}

fn title_was(title: Str) -> ProposalChange {
  ProposalChange { changed_at: start, title: Text(title), description: none, closes_at: none }
}

fn past(text: Str) -> PastWording {
  PastWording { text, replaced_at: start, confirmed: 0, disputed: 1 }
}

fn reworded(was: Str) -> Summary { Summary { text: "Rest.", earlier: [past(was)] } }

fn rating_of(summary_id: Str, verdict: Verdict) -> Rating {
  Rating { wording: Summary { text: summary_id }.wording(summary_id), verdict, note: "" }
}

fn withholding(passage: Str, owner: Str = "ann") -> Private<Redactions> {
  withheld = Withheld { passage, reason: :abuse }
  redactions: Redactions = [Redaction { id: passage, withheld, clerk_id: "clerk", made_at: start }]
  Private(owner, redactions)
}

fn put_comment(edit db: State, author_id: Str, text: Str) {
  db.comments.put(("late", author_id), Private(author_id, Comment { text, written_at: start }))
  db.placements.remove(("late", author_id))
  db.ratings.remove(("late", author_id))
}

fn withdraw_anns(edit db: State) {
  db.comments.remove(anns)
  db.placements.remove(anns)
  db.ratings.remove(anns)
  db.redactions.remove(anns)
}

// Returns the first rule that this user would break by this edit to the sample. A test names the
// rule, since another one may refuse the same edit and hide a hole. A user who is named after a
// role has it, and any other is a resident.
fn broken_by(
  user_id: Str,
  now: Moment = start,
  before: State = sample_state(),
  make_edit: fn(edit State),
) -> Text? {
  role = Role.from_name(user_id) else :resident
  var after = copy before, tx = saved_state.fake_tx(user_id, now, role.rank())
  make_edit(edit after)
  saved_state.run_rules(before, after, edit tx)
  tx.broken_rule.map(broken => "{broken.text()}")
}

test "only an admin can set someone else's name" {
  expect broken_by(each("ann", "admin"), db => db.names.put("ann", "Ann")) is none
  expect broken_by(each("bo", "clerk"), db => db.names.put("ann", "Ann"))
    == "only an admin can set someone else's name"
}

test "only a clerk can change a proposal" {
  rule = "only a clerk can change a proposal"
  (clerk, other, id) = (each("clerk", "admin"), each("ann", "board_member"), each("late", "new"))
  expect broken_by(clerk, db => retitle(edit db, id)) is none
  expect broken_by(other, db => retitle(edit db, id)) == rule
  expect broken_by(clerk, db => delete_pool(edit db)) is none
  expect broken_by(other, db => delete_pool(edit db)) == rule
}

test "a proposal that has comments stays" {
  expect broken_by("clerk", db => db.proposals.remove("late"))
    == "a proposal that has comments stays"
}

const history_rule = "a proposal's history has just the changes made under its comments"

test "a change to a proposal that has comments adds a true entry to its history" {
  var changed = sample_state().proposals.get("late") else panic("it's in the sample")
  var entry = ProposalChange { changed_at: start, title: none, description: none, closes_at: none }
  match each(0..3) {
    0 => (changed.title, entry.title) = ("Earlier", "late")
    1 => (changed.description, entry.description) = ("At 7.", "Soon.")
    else => (changed.closes_at, entry.closes_at) = (deadline - 1h, deadline)
  }

  history: List<ProposalChange> = each(
    [entry],
    [],
    [entry, entry],
    [ProposalChange { ..entry, changed_at: deadline }],
    [ProposalChange { ..entry, title: "Other." }],
    [ProposalChange { ..entry, description: "Other." }],
    [ProposalChange { ..entry, closes_at: start }],
  )
  broken = broken_by("clerk", db => {
    db.proposals.put("late", changed)
    for i, added in history { db.history.insert(("late", i), added) }
  })

  expect broken == if history == [entry] { none } else { some(Text(history_rule)) }
}

test "nothing else adds an entry to a proposal's history" {
  expect broken_by("clerk", db => db.history.insert(("late", 0), title_was("late"))) == history_rule
  (id, position) = each(("pool", 1), ("new", 0))
  broken = broken_by("clerk", db => {
    retitle(edit db, id)
    db.history.insert((id, position), title_was(id))
  })

  expect broken == history_rule
}

test "an entry can't be edited, and is removed only with its proposal" {
  expect broken_by("admin", db => db.history.put(("pool", 0), title_was("Other."))) == history_rule
  expect broken_by("admin", db => db.history.remove(("pool", 0))) == history_rule
  broken = broken_by("admin", db => {
    db.history.remove(("pool", 0))
    delete_pool(edit db)
  })

  expect broken is none
}

test "only its author can change a comment" {
  rule = "only its author can change a comment"
  expect broken_by("ann", db => put_comment(edit db, "ann", "No.")) is none
  expect broken_by("ann", db => withdraw_anns(edit db)) is none
  other = each("bo", "clerk", "admin")
  expect broken_by(other, db => put_comment(edit db, each("ann", "zed"), "No.")) == rule
  expect broken_by(other, db => withdraw_anns(edit db)) == rule

  owned_by_other = Private(other, Comment { text: "No.", written_at: start })
  expect broken_by("zed", db => db.comments.put(("late", "zed"), owned_by_other)) == rule
}

test "only a resident can send a comment" {
  expect broken_by("zed", db => put_comment(edit db, "zed", "No.")) is none
  official = each("board_member", "clerk", "admin")
  expect broken_by(official, db => put_comment(edit db, official, "No."))
    == "only a resident can send a comment"
}

test "comments are fixed at the deadline" {
  (rule, author) = ("comments are fixed at the deadline", each("ann", "zed"))
  expect broken_by(author, deadline - 1ms, db => put_comment(edit db, author, "No.")) is none
  expect broken_by(author, deadline, db => put_comment(edit db, author, "No.")) == rule
  expect broken_by("ann", deadline, db => withdraw_anns(edit db)) == rule
}

test "a changed comment starts over" {
  broken = broken_by("ann", db => {
    put_comment(edit db, "ann", "No.")
    if each(true, false) {
      db.placements.put(anns, "sleep")
    } else {
      db.ratings.put(anns, rating_of("sleep", :wrong))
    }
  })

  expect broken == "a changed comment starts over"
}

test "only a clerk can summarize" {
  user = each("clerk", "admin", "ann", "board_member")
  expected: Text? = if user is "clerk" | "admin" { none } else { "only a clerk can summarize" }
  expect broken_by(user, db => db.summaries.put(("late", "new"), Summary { text: "New." }))
    == expected
  expect broken_by(user, db => db.summaries.put(("late", "sleep"), reworded("sleep"))) == expected
  expect broken_by(user, db => db.summaries.remove(("late", "buses"))) == expected
  expect broken_by(user, db => db.placements.put(anns, "buses")) == expected
}

test "a clerk can't unsummarize a comment" {
  expect broken_by(each("clerk", "admin", "bo"), db => db.placements.remove(anns))
    == "a clerk can't unsummarize a comment"
}

test "a placement has a comment and a summary" {
  rule = "a placement has a comment and a summary"
  expect broken_by("clerk", db => db.placements.put(anns, "missing")) == rule
  expect broken_by("clerk", db => db.placements.put(anns, "swimming")) == rule
  expect broken_by("clerk", db => db.placements.put(("late", "zed"), "sleep")) == rule
  expect broken_by("clerk", db => db.summaries.remove(("late", "sleep"))) == rule
}

test "a rated comment is under a summary" {
  expect broken_by("ann", db => db.placements.remove(anns)) == "a rated comment is under a summary"

  // Another rule stops a mutation from rating a loose comment, so this asks the check itself.
  before = sample_state()
  var after = copy before
  after.ratings.put(("late", "zed"), rating_of("sleep", :wrong))
  expect not rated_comments_are_placed(before, after)
}

test "only its author can change a rating" {
  user = each("ann", "bo", "clerk", "admin")
  expected: Text? = if user == "ann" { none } else { "only its author can change a rating" }
  expect broken_by(user, db => db.ratings.put(anns, rating_of("sleep", :fair))) == expected
  expect broken_by(user, db => db.ratings.remove(anns)) == expected
}

test "a rating is of the summary over one's own comment" {
  rule = "a rating is of the summary over one's own comment"
  expect broken_by("ann", db => db.ratings.put(anns, rating_of("buses", :fair))) == rule
  expect broken_by("zed", db => db.ratings.put(("late", "zed"), rating_of("sleep", :fair))) == rule

  right = rating_of("sleep", :fair)
  wording = each(
    Wording { ..right.wording, text: "Other words." },
    Wording { ..right.wording, summary_id: "buses" },
    Wording { ..right.wording, revision: -1 },
    Wording { ..right.wording, revision: 1 },
  )
  expect broken_by("ann", db => db.ratings.put(anns, Rating { ..right, wording })) == rule
}

test "a summary keeps its earlier wordings" {
  rule = "a summary keeps its earlier wordings"
  sleep: state.SummaryKey = ("late", "sleep")
  swimming: state.SummaryKey = ("pool", "swimming")
  expect broken_by("clerk", db => db.summaries.put(sleep, reworded("sleep"))) is none
  expect broken_by("clerk", db => db.summaries.put(sleep, reworded("something else"))) == rule
  expect broken_by("clerk", db => db.summaries.put(sleep, Summary { text: "Rest." })) == rule

  // A second rewording can't touch what the first one kept, or how many disputed it.
  var again = Summary { text: "Laps.", earlier: [past("swim"), past("Rest.")] }
  expect broken_by("clerk", db => db.summaries.put(swimming, again)) is none
  if each(true, false) { again.earlier[0].text = "sink" } else { again.earlier[0].disputed = 0 }
  expect broken_by("clerk", db => db.summaries.put(swimming, again)) == rule
}

// Another rule stops a mutation from saving one, so this asks the check that a start would make.
test "no rating is of a wording that's yet to be written" {
  before = sample_state()
  var after = copy before, rating = rating_of("sleep", :fair)
  rating.wording.revision = each(0, 1)
  after.ratings.put(anns, rating)
  expect ratings_are_not_ahead(before, after) == (rating.wording.revision == 0)
}

const redacting_rule = "only a clerk can redact, and that changes nothing else"

test "only a clerk can make or lift a redaction" {
  user = each("clerk", "admin", "ann", "bo", "board_member")
  expected: Text? = if user is "clerk" | "admin" { none } else { redacting_rule }
  expect broken_by(user, db => db.redactions.put(anns, withholding("Yes"))) == expected
  expect broken_by(user, db => db.redactions.remove(anns)) == expected
}

test "a redaction belongs to a comment, and to its author" {
  expect broken_by(
    "clerk",
    db => db.redactions.put(("late", "zed"), withholding("Yes", owner: "zed")),
  ) == redacting_rule
  expect broken_by("clerk", db => db.redactions.put(anns, withholding("Yes", owner: "bo")))
    == redacting_rule
}

test "redacting changes nothing that was written or is counted" {
  broken = broken_by("admin", db => {
    db.redactions.remove(anns)
    match each(0..3) {
      0 => db.names.put("ann", "Nobody")
      1 => db.placements.put(anns, "buses")
      else => db.summaries.put(("late", "sleep"), reworded("sleep"))
    }
  })

  expect broken == redacting_rule

  // Other rules stop a clerk from touching someone else's, so this asks the check itself.
  before = sample_state()
  var after = copy before
  if each(true, false) {
    after.ratings.remove(anns)
  } else {
    after.comments.put(anns, Private("ann", Comment { text: "No.", written_at: start }))
  }

  expect not leaves_words_and_counts(before, after)
}

test "redactions last for just as long as their comment" {
  changed = broken_by("ann", db => {
    put_comment(edit db, "ann", "No.")
    db.redactions.remove(anns)
  })

  expect changed == redacting_rule

  withdrawn = broken_by("ann", db => {
    withdraw_anns(edit db)
    db.redactions.put(anns, withholding("please"))
  })

  expect withdrawn == "a withdrawn comment leaves no redactions"
}

const keeping_rule = "only a clerk can keep a record, and that changes nothing else"

test "only a clerk can keep a record" {
  user = each("clerk", "admin", "ann", "board_member")
  expected: Text? = if user is "clerk" | "admin" { none } else { keeping_rule }
  expect broken_by(user, db => db.kept_records.put(("late", "new"), kept_record())) == expected
}

test "a kept record has a proposal and its true time, and keeping it changes no count" {
  broken = broken_by("clerk", db => {
    db.kept_records.put(("late", "new"), kept_record())
    match each(0..3) {
      0 => db.kept_records.put(("missing", "new"), kept_record())
      1 => db.kept_records.put(("late", "new"), kept_record(kept_at: deadline))
      else => db.placements.put(anns, "buses")
    }
  })

  expect broken == keeping_rule
}

test "a kept record never changes, and lasts as long as its proposal" {
  rule = "a kept record never changes, and lasts as long as its proposal"
  recounted = KeptRecord { ..kept_record(), tally: Tally([:confirmed]) }
  expect broken_by("admin", db => db.kept_records.put(("late", "first"), recounted)) == rule
  expect broken_by("admin", db => db.kept_records.remove(("pool", "first"))) == rule
  expect broken_by("admin", db => db.proposals.remove("pool")) == rule
}

const objection_rule = "an objection joins a record only as it's kept, and leaves just when it ends"
const under_sleep = KeptObjection { summary_id: "sleep", is_earlier: false }

test "only a standing objection joins a kept record, and only as that's kept" {
  (author_id, id) = (each("ann", "zed"), each("new", "first", "missing"))
  broken = broken_by("clerk", db => {
    db.kept_records.put(("late", "new"), kept_record())
    db.kept_objections.put(("late", author_id, id), under_sleep)
  })

  expect broken
    == if author_id == "ann" and id == "new" { none } else { some(Text(objection_rule)) }
}

test "an objection joins a kept record with the answer that it has" {
  broken = broken_by("clerk", db => {
    db.kept_records.put(("late", "new"), kept_record())
    answer = KeptAnswer { verdict: :partly_fair, objected_to: "sleep", note: :same }
    db.kept_objections.put(("late", "ann", "new"), KeptObjection { ..under_sleep, answer })
  })

  expect broken == objection_rule
}

// Ann's objection is on a kept record, with this note. Returns the first rule that she would break
// by leaving this rating, and this on that record.
fn broken_by_answer(note: Str, rating: Rating?, kept: KeptObjection?) -> Text? {
  key: state.KeptObjectionKey = ("late", "ann", "first")
  var before = sample_state()
  before.ratings.put(anns, Rating { ..rating_of("sleep", :wrong), note })
  before.kept_objections.insert(key, under_sleep)
  broken_by("ann", before: before, db => {
    if rating is some(given) { db.ratings.put(anns, given) } else { db.ratings.remove(anns) }
    if kept is some(place) {
      db.kept_objections.put(key, place)
    } else {
      db.kept_objections.remove(key)
    }
  })
}

const was_wrong = KeptAnswer { verdict: :wrong, objected_to: "sleep", note: :same }
const answer_rule = "a kept objection stays as it was, apart from losing a note that's replaced"

test "a kept objection goes just when its author stops objecting" {
  verdict: Verdict? = each(Verdict.wrong, :partly_fair, :fair, none)
  kept: KeptObjection? = each(KeptObjection { ..under_sleep, answer: was_wrong }, none)
  is_right = (kept is not none) == (verdict is some(:wrong | :partly_fair))
  expect broken_by_answer("", verdict.map(it => rating_of("sleep", it)), kept)
    == if is_right { none } else { some(Text(objection_rule)) }
}

test "a kept objection keeps its place, its verdict and the words objected to" {
  verdict = each(Verdict.wrong, :partly_fair)
  right = KeptObjection { ..under_sleep, answer: was_wrong }
  kept = each(
    KeptObjection { ..right, summary_id: "buses" },
    KeptObjection { ..right, is_earlier: true },
    KeptObjection { ..right, answer: KeptAnswer { ..was_wrong, verdict: :partly_fair } },
    KeptObjection { ..right, answer: KeptAnswer { ..was_wrong, objected_to: "Rest." } },
  )
  expect broken_by_answer("", rating_of("sleep", verdict), kept) == answer_rule
  expect broken_by_answer("", rating_of("sleep", :partly_fair), under_sleep) == answer_rule
}

test "a kept note stays until it's replaced, and no later one is added" {
  (was, now, right) = each(
    ("Sports.", "Sports.", KeptNote.same),
    ("Sports.", "Jobs.", :taken_down),
    ("Sports.", "", :taken_down),
    ("", "Jobs.", :added_since),
  )
  note = each(KeptNote.all)
  kept = KeptObjection { ..under_sleep, answer: KeptAnswer { ..was_wrong, note } }
  expect broken_by_answer(was, Rating { ..rating_of("sleep", :wrong), note: now }, kept)
    == if note == right { none } else { some(Text(answer_rule)) }
}
