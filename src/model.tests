// Plays a hearing against the real server and a plain model, and compares them after every step.
// The server works out each count from revisions. The model has none, and just does to each answer
// what SPEC.md and NOTES.md say.
import calls { Edit, Seen }
import test_tabs
import server/scenarios { TestClient, anonymous, kill, start }
import ../share/advice { Advice }
import ../share/marks { Marked, Quote, Reason, Words }
import ../share/standing { Standing, Verdict }
import ../share/tally { Tally }
import ./counting { Answer, EarlierObjection }
import ./hearing { Hearing, open_hearing, shown }
import ./main { play }
import ./minutes { ShownSummary }
import ./people { invited }
import ./proposals { post_proposal }
import ./record { EarlierQuote, Objection, PublicSummary, Record }
import ./state { Wording }
import ./board
import ./comments
import ./ratings
import ./summaries

with scenarios, test_tabs

type Who = ann | bo | cy | di

// Counts from the oldest summary that's left, and wraps around.
type Which = first | second | third

// What a clerk may withhold. Each is one word, and `author` is the resident's name.
table Secret | reason: Reason {
  author     | :identifies_pupil
  words      | :abuse
  note       | :private_details
  step       | :abuse
}

// The note that comes with an answer. `stock` reads the same each time, so it can come back.
type Noting = fresh | same | stock | blank

type Step =
  | rate(Who, Verdict)
  | rate_noting(Who, Verdict, Noting)
  | take_back(Who)
  | change(Who)
  | withdraw(Who)
  | split_off(Who, Who)
  | move(Who, Which)
  | move_back(Who)
  | reword(Which)
  | respace(Which)
  | delete(Which)
  | withhold(Who, Secret)
  | lift_oldest(Who)
  | keep
  | restart

// `set_aside` is the answer that they left behind in a move, under the id of its summary.
// `objection` has the words that they objected to, and no step of a clerk's touches it.
// `withheld` has the id of each redaction, oldest first. Only a kept record takes down a note.
data Resident {
  name: Text,
  client: TestClient,
  words: Text?,
  summary_id: Text? = none,
  came_from: Text? = none,
  answer: Answer? = none,
  set_aside: (Text, Answer)? = none,
  objection: (Text, Answer)? = none,
  withheld: List<(Text, Secret)> = [],
  is_note_taken_down: Bool = false,
}

// Each earlier wording has its text, and how many had confirmed and disputed it.
data Summary { wording: Wording, text: Text, earlier: List<(Text, Size, Size)> = [] }

// The record as it was when it was kept, and those who have objected ever since, as they were then.
data Kept { id: Text, record: Record, objectors: List<Resident> }

data Model {
  hearing: Hearing,
  board_member: TestClient,
  residents: List<Resident>,
  summaries: List<Summary>,
  steps: Int,
  kept: List<Kept> = [],
}

// ## The steps

fn Model.take_step(edit self, step: Step) {
  @steps += 1
  match step {
    :rate(who, verdict) => @rate(who, verdict, :fresh)
    :rate_noting(who, verdict, noting) => @rate(who, verdict, noting)
    :take_back(who) => {
      edit me = @residents[Int(who)]
      me.client.send(Server.ratings.take_back(@hearing.id))
      me = Resident { ..me, answer: none, set_aside: none, objection: none }
    }
    :change(who) => @write(who, "{who.name}'s words at step {@steps}")
    :withdraw(who) => @write(who, none)
    :split_off(one, other) => @split_off([one, other])
    :move(who, which) => @move(who, @position(which) else return)
    :move_back(who) => @move(who, @find(@residents[Int(who)].came_from) else return)
    :reword(which) => @reword(@position(which) else return)
    :respace(which) => {
      summary = @summaries[@position(which) else return]
      expect @hearing.reword(summary.wording, " {summary.text} ") == summary.wording
    }
    :delete(which) => @delete(@position(which) else return)
    :withhold(who, secret) => @withhold(who, secret)
    :lift_oldest(who) => {
      edit me = @residents[Int(who)]
      if me.withheld.is_empty() { return }
      (_, secret) = me.withheld.remove(0)
      @hearing.lift(me.name, me.word(secret))
    }
    :keep => @keep()
    :restart => {
      kill()
      start([])
    }
  }

  for edit kept in @kept {
    kept.objectors = kept.objectors.filter_map(was => was.still_kept(@residents))
  }
}

// What's left of them on a kept record, now that these are the residents.
fn Resident.still_kept(self, residents: [Resident]) -> Resident? {
  now = try residents.first_where(it => it.name == @name)
  ((objected_to, answer), (_, latest)) = (try @objection, try now.objection)
  note: Text = if answer.note == latest.note { answer.note } else { "" }
  Resident {
    ..self,
    objection: (objected_to, Answer { ..answer, note }),
    withheld: now.withheld,
    is_note_taken_down: @is_note_taken_down or note != answer.note,
  }
}

fn Model.position(self, which: Which) -> Int? {
  if @summaries.is_empty() { none } else { Int(which) % @summaries.size }
}

fn Model.find(self, id: Text?) -> Int? { @summaries.find_where(it => it.wording.summary_id == id) }

fn Model.under(self, summary: Summary) -> List<Resident> {
  @residents.filter(it => it.summary_id == summary.wording.summary_id)
}

fn Model.rate(edit self, who: Who, verdict: Verdict, noting: Noting) {
  at = @find(@residents[Int(who)].summary_id)
  edit me = @residents[Int(who)]
  note: Text = match noting {
    :fresh => "{who.name}'s note at step {@steps}"
    :same => me.objection?.1.note else ""
    :stock => "{who.name}'s note"
    :blank => ""
  }

  for i, summary in @summaries {
    if i == at {
      @hearing.rate(me.client, summary.wording, verdict, note: note)
      me.answer = Answer { verdict, note: if verdict is :fair { "" } else { note } }
      me.set_aside = none
      me.objection = if verdict is :fair { none } else { (summary.text, Answer { verdict, note }) }
    } else {
      expect @hearing.rate(me.client, summary.wording, verdict) fails _
    }
  }
}

// Sends, changes or withdraws their comment.
fn Model.write(edit self, who: Who, words: Text?) {
  edit me = @residents[Int(who)]
  match (me.words, words) {
    (none, none) => {}
    (none, some(new)) => me.client.send(Server.comments.send(@hearing.id, new))
    (some(was), none) => me.client.send(Server.comments.withdraw(@hearing.id, Seen.of(was)))
    (some(was), some(new)) =>
      _ = me.client.send(Server.comments.change(@hearing.id, Edit.of(was, new)))
  }

  me = Resident {
    name: me.name,
    client: me.client,
    words,
    withheld: if words is none { [] } else { me.withheld },
  }
}

// Every summary starts out reading the same, so that only which one it is can tell them apart.
fn Model.split_off(edit self, picked: [Who]) {
  commenters = picked.filter(who => @residents[Int(who)].words is not none)
  if commenters.is_empty() { return }
  wording = @hearing.summarize(commenters.map(who => who.name), "Sleep.")
  for who in commenters { @residents[Int(who)].go_under(wording.summary_id) }
  @summaries.push(Summary { wording, text: "Sleep." })
}

fn Model.move(edit self, who: Who, at: Int) {
  if @residents[Int(who)].words is none { return }
  @hearing.move([who.name], @summaries[at].wording)
  @residents[Int(who)].go_under(@summaries[at].wording.summary_id)
}

fn Resident.go_under(edit self, id: Text) {
  if @summary_id == id { return }
  if (@summary_id, @answer.take()) is (some(left), some(answer)) { @set_aside = (left, answer) }
  if @set_aside is some((left, answer)) and left == id { @answer = answer }
  @came_from = @summary_id
  @summary_id = id
}

// Every second rewording brings back an earlier text.
fn Model.reword(edit self, at: Int) {
  tally = tally_of(@under(@summaries[at]))
  edit summary = @summaries[at]
  summary.earlier.push((summary.text, tally.confirmed, tally.disputed))
  summary.text = if summary.text == "Sleep." { "Rest." } else { "Sleep." }
  summary.wording = @hearing.reword(summary.wording, summary.text)
  for edit resident in @residents {
    if resident.summary_id == summary.wording.summary_id { resident.answer = none }
    if resident.set_aside?.0 == summary.wording.summary_id { resident.set_aside = none }
  }
}

fn Model.delete(edit self, at: Int) {
  deleting = Server.summaries.delete(@hearing.id, Seen.of(@summaries[at].wording))
  if @under(@summaries[at]).is_empty() {
    @hearing.clerk.send(deleting)
    @summaries.remove(at)
  } else {
    expect @hearing.clerk.send(deleting) fails e
      and e.message == "Move its comments under another summary first."
  }
}

fn Resident.word(self, secret: Secret) -> Text {
  if secret is :author { @name } else { secret.name }
}

fn Model.withhold(edit self, who: Who, secret: Secret) {
  edit me = @residents[Int(who)]
  typed = me.typed() else return
  word = me.word(secret)
  if me.withheld.any(it => it.1 == secret) or not "{typed.text} {typed.note}".contains(word) {
    expect @hearing.withhold(me.name, word, secret.reason) fails e and e.kind is :invalid
    return
  }

  @hearing.withhold(me.name, word, secret.reason)
  me.withheld.push((@hearing.comment_by(me.name).redactions[me.withheld.size].id, secret))
}

fn Model.keep(edit self) {
  if @kept.size == 10 {
    expect @hearing.keep() fails e and e.kind is :invalid
    return
  }

  record = @hearing.record()
  @kept.push(Kept { id: @hearing.keep(), record, objectors: @residents })
}

// ## What everyone should then see

fn Resident.standing(self) -> Standing? {
  if @words is none { return none }
  if @summary_id is none { return :unsummarized }
  answer = @answer else return :unanswered
  if answer.verdict is :fair { :confirmed } else { :disputed }
}

fn tally_of(residents: [Resident]) -> Tally {
  Tally {
    confirmed: residents.count(it => it.standing() == :confirmed),
    disputed: residents.count(it => it.standing() == :disputed),
    unanswered: residents.count(it => it.standing() == :unanswered),
    unsummarized: residents.count(it => it.standing() == :unsummarized),
  }
}

fn Resident.typed(self) -> Words? {
  Words { author: @name, text: try @words, note: @objection?.1.note else "" }
}

fn Resident.with_marks(self, typed: Text) -> Marked {
  var text = typed
  for (_, secret) in @withheld { text = text.replace(@word(secret), "|{Int(secret.reason)}:") }
  parts = text.split_text("|")
  Marked {
    start: parts[0],
    marks: parts[1..].map(part => (Reason.all[part[0] - '0'].bit(), Text(part[2..]))),
  }
}

fn Resident.quote(self) -> Quote? {
  Words { author, text, note } = try @typed()
  Quote { author: @with_marks(author), text: @with_marks(text), note: @with_marks(note) }
}

// Their name is in their comment too.
fn Resident.has_mark(self) -> Bool {
  @quote() is some(quote) and quote.text.marks.size + quote.note.marks.size > 0
}

fn Resident.on_record(self, answer: Answer) -> Objection? {
  handle: Text? = if @has_mark() { @withheld[0].0 } else { none }
  Objection {
    quote: try @quote(),
    verdict: answer.verdict,
    handle,
    is_note_taken_down: @is_note_taken_down,
  }
}

fn Resident.dispute(self) -> Objection? {
  if @standing() == :disputed { @on_record(try @answer) } else { none }
}

fn Resident.earlier_objection(self) -> EarlierObjection? {
  (objected_to, answer) = try @objection
  if @answer is none { EarlierObjection { objected_to, answer } } else { none }
}

fn Resident.earlier_quote(self) -> EarlierQuote? {
  EarlierObjection { objected_to, answer } = try @earlier_objection()
  EarlierQuote { objected_to, objection: try @on_record(answer) }
}

fn advice_for(residents: [Resident]) -> Advice {
  tally = tally_of(residents)
  if residents.is_empty() { return :remove }
  if tally.confirmed > 0 and residents.any(it => it.answer?.verdict == :wrong) { return :split }
  if tally.disputed > 0 { return :rewrite }
  if tally.unanswered > 0 { :wait } else { :keep }
}

fn Model.check_record(self) {
  record = @hearing.record()
  expect record.tally == tally_of(@residents)
  expect anonymous().send(Server.proposals.one(@hearing.id)).tally == record.tally

  // The most confirmed come first, and ties stay in the order that they were written.
  var in_order = List<Summary>()
  for confirmed in reverse 0..=@residents.size {
    in_order += @summaries.filter(it => tally_of(@under(it)).confirmed == confirmed)
  }

  expect record.summaries.map(it => it.wording) == in_order.map(it => it.wording)
  for i, shown in record.summaries {
    (summary, held) = (in_order[i], @under(in_order[i]))
    expect shown.wording.text == summary.text
    expect shown.tally == tally_of(held)
    expect shown.disputes == held.filter_map(it => it.dispute())
    expect shown.earlier_objections == held.filter_map(it => it.earlier_quote())
    expect shown.earlier.map(it => (it.text, it.confirmed, it.disputed)) == summary.earlier
  }
}

fn Model.check_kept(self) {
  expect anonymous().send(Server.minutes.list(@hearing.id)).map(it => it.id)
    == @kept.map(it => it.id)
  for Kept { id, record, objectors } in @kept {
    shown = @hearing.kept(id)
    expect shown.tally == record.tally
    expect shown.summaries == record.summaries.map(then => {
      held = objectors.filter(it => it.summary_id == then.wording.summary_id)
      ShownSummary {
        summary: PublicSummary {
          ..then,
          disputes: held.filter_map(it => it.dispute()),
          earlier_objections: held.filter_map(it => it.earlier_quote()),
        },
        ended: then.disputes.size + then.earlier_objections.size - held.size,
      }
    })
  }
}

// A visitor is sent each standing objection once, less what's withheld, and nothing of anyone
// else's.
fn Model.check_objections(self) {
  sent = anonymous().post_call(Server.record.get(@hearing.id)).body
  for me in @residents {
    for part in [`"` + me.name + `"`, "{me.name}'s words", "{me.name}'s note"] {
      is_withheld = me.withheld.any(((_, secret)) => part.contains(me.word(secret)))
      is_blank = part.ends_with("note") and me.objection?.1.note == ""
      times = if me.objection is none or is_withheld or is_blank { 0 } else { 1 }
      expect sent.split_text(part).list().size - 1 == times
    }
  }
}

// Whatever id a board member tries, they get only what the record has a mark on.
fn Model.check_board(self) {
  for me in @residents {
    for i, (id, _) in me.withheld {
      is_open = i == 0 and me.objection is not none and me.has_mark()
      expect @board_member.send(Server.board.in_full(@hearing.id, id))
        == if is_open { me.typed() } else { none }
    }
  }
}

fn Model.check_desk(self) {
  desk = @hearing.desk()
  expect desk.tally == tally_of(@residents)
  expect desk.summaries.map(it => (it.wording, it.tally, it.advice))
    == @summaries.map(it => (it.wording, tally_of(@under(it)), advice_for(@under(it))))

  commenters = @residents.filter(it => it.words is not none)
  expect desk.comments.size == commenters.size
  for i, shown in desk.comments.sorted_by(it => it.author) {
    me = commenters[i]
    expect shown.author == me.name and shown.text == me.words
    expect shown.pick.summary_id == me.summary_id
    expect shown.standing == me.standing() and shown.answer == me.answer
    expect shown.earlier_objection == me.earlier_objection()
    expect shown.redactions.map(it => (it.id, it.withheld.passage, it.withheld.reason))
      == me.withheld.map(((id, secret)) => (id, me.word(secret), secret.reason))
  }
}

fn Model.check_own_pages(self) {
  for me in @residents {
    own = me.client.send(Server.comments.mine(@hearing.id)).comment
    expect own?.text == me.words and own?.summary?.summary_id == me.summary_id
    expect own?.answer == me.answer and own?.earlier_objection == me.earlier_objection()
    expect own?.redacted == if me.has_mark() { me.quote() } else { none }
    standings = me.client.send(Server.comments.standings())
    expect standings.first_where(it => it.proposal_id == @hearing.id)?.standing == me.standing()
  }
}

// The answer that moving their comment back would revive.
fn Model.dormant_answer(self, me: Resident) -> Answer? {
  (left, answer) = try me.set_aside
  if left != me.summary_id and @find(left) is not none { answer } else { none }
}

// Nobody is stuck with an answer that counts, is public, or that a clerk could make count again.
fn Model.check_ways_out(self) {
  for me in @residents {
    tab = me.client.open_tab(@hearing.comment_page())
    expect tab.is_visible("Take it back")
      == (me.answer is not none or me.objection is not none or @dormant_answer(me) is not none)
    expect tab.is_visible("Your earlier objection is still public")
      == (me.earlier_objection() is not none)
  }
}

// Ann and Bo start under one summary, and Cy under another. Di's comment isn't summarized. Ann also
// disputes a summary of another proposal, which no step may disturb. Each has a kept record.
fn play_against_model(steps: [Step]) {
  play(() => {
    hearing = open_hearing()
    residents = Who.all.map(who => Resident {
      name: who.name,
      client: hearing.commenter(who.name),
      words: "{who.name}'s words",
    })

    other = Hearing { ..hearing, id: post_proposal(hearing.clerk, "Close the pool") }
    residents[0].client.send(Server.comments.send(other.id, "Keep it open"))
    other.rate(residents[0].client, other.summarize(["ann"], "Sleep."), :wrong)
    other_record = other.record()
    other_id = other.keep()
    other_kept = other.kept(other_id)

    (board_member, _) = invited("olga", :board_member)
    var model = Model { hearing, board_member, residents, summaries: [], steps: 0 }
    opening: List<Step> = [
      :split_off(:ann, :bo), :split_off(:cy, :cy), :rate(:bo, :wrong), :rate(:cy, :fair), :keep,
    ]
    for step in opening { model.take_step(step) }
    for step in steps {
      model.take_step(step)
      model.check_record()
      model.check_kept()
      model.check_objections()
      model.check_board()
      model.check_desk()
      model.check_own_pages()
    }

    model.check_ways_out()
    expect other.record() == other_record
    expect other.kept(other_id) == other_kept
  })
}

test "the record, the desk and each resident's page match a plain model" (steps: List<Step>) {
  set_time_limit(5m)
  play_against_model(steps)
}

// Generated steps seldom line up like this, so these are played every time.
test "they match it as a comment goes away and comes back" {
  set_time_limit(5m)
  verdict = each(Verdict.fair, :wrong)
  meanwhile: List<Step> = each(
    [],
    [:restart],
    [:respace(:first)],
    [:reword(:first)],
    [:reword(:first), :reword(:first)],
    [:reword(:second)],
    [:take_back(:ann)],
    [:rate(:ann, :partly_fair)],
    [:split_off(:ann, :di)],
    [:withdraw(:ann), :change(:ann)],
    [:move(:bo, :second), :delete(:first)],
  )

  leaving: List<Step> = [:rate(:ann, verdict), :move(:ann, :second)]
  returning: List<Step> = each([:move(:ann, :first)], [])
  play_against_model(leaving + meanwhile + returning)
}

test "they match it as summaries overtake each other, tie and are deleted" {
  play_against_model([
    :rate(:ann, :fair), :rate(:bo, :fair), :split_off(:di, :bo), :rate(:di, :fair),
    :rate(:bo, :fair), :rate(:bo, :wrong), :rate(:di, :partly_fair), :reword(:third),
    :delete(:second), :change(:cy), :delete(:second), :withdraw(:ann), :delete(:first),
  ])
}

test "they match it as redactions are made, lose their matches, find others and are lifted" {
  play_against_model([
    :withhold(:bo, :note), :withhold(:bo, :note), :withhold(:cy, :note), :withhold(:cy, :author),
    :reword(:first), :rate(:bo, :fair), :withhold(:bo, :step), :rate(:bo, :partly_fair),
    :withhold(:bo, :step), :change(:bo), :move(:bo, :second), :rate(:bo, :wrong), :restart,
    :rate(:cy, :wrong), :withhold(:cy, :words), :lift_oldest(:cy), :take_back(:cy),
    :lift_oldest(:bo), :withdraw(:bo), :change(:bo), :move(:bo, :first), :rate(:bo, :wrong),
  ])
}

test "they match it as records are kept between objections, regroupings and redactions" {
  play_against_model([
    :rate(:ann, :partly_fair), :withhold(:bo, :note), :keep, :move(:ann, :second), :keep,
    :reword(:first), :lift_oldest(:bo), :keep, :move(:bo, :second), :delete(:first),
    :withhold(:ann, :author), :restart, :rate(:bo, :wrong), :keep, :take_back(:ann),
    :rate(:ann, :wrong), :keep, :change(:bo), :withdraw(:ann),
  ])
}

test "they match it as a resident goes on objecting, with each note after each other" {
  set_time_limit(5m)
  (first, second) = (each(Noting.stock, :blank), each(Noting.all))
  play_against_model([
    :rate_noting(:bo, :partly_fair, first), :keep, :reword(:first), :keep,
    :rate_noting(:bo, :wrong, second), :withhold(:bo, :note), :keep, :move(:bo, :second),
    :rate_noting(:bo, :partly_fair, first), :restart, :rate(:bo, :fair),
    :rate_noting(:bo, :wrong, first),
  ])
}
