// What most scenes share: a clerk, a proposal that's open for comment, and ways to act on it and
// read it back.
import calls { Edit, Seen }
import test_tabs { BrowserTab, css, open_tab }
import server/scenarios { Checkpoint, TestClient, anonymous }
import ../share/marks { Reason }
import ../share/standing { Standing, Verdict }
import ./account { joined }
import ./comments
import ./desk { Desk, DeskComment }
import ./minutes { ShownRecord }
import ./people { invited }
import ./proposals { post_proposal }
import ./ratings
import ./record { Record }
import ./redactions
import ./summaries { Pick, SummaryText, Wording }

pub data Hearing { clerk: TestClient, id: Text }

pub fn open_hearing() -> Hearing {
  (clerk, _) = invited("clerk", :clerk)
  Hearing { id: post_proposal(clerk), clerk }
}

// Ten comments, with a different number in each count.
// - Under "Buses.", Ann says fair, Bo and Cy say partly fair, and Di and Ed say nothing.
// - Under "Sleep.", Flo, Gus and Hal say fair, and Ivy says wrong.
// - Jo's isn't summarized.
pub fn busy_hearing() -> Hearing {
  hearing = open_hearing()
  names = ["ann", "bo", "cy", "di", "ed", "flo", "gus", "hal", "ivy", "jo"]
  residents = Map.of(names, name => (Text(name), hearing.commenter(name)))
  buses = hearing.summarize(["ann", "bo", "cy", "di", "ed"], "Buses.")
  sleep = hearing.summarize(["flo", "gus", "hal", "ivy"], "Sleep.")
  for name, resident in residents {
    match name {
      "ann" => hearing.rate(resident, buses, :fair)
      "bo" | "cy" => hearing.rate(resident, buses, :partly_fair)
      "flo" | "gus" | "hal" => hearing.rate(resident, sleep, :fair)
      "ivy" => hearing.rate(resident, sleep, :wrong, note: "I meant sports.")
      else => {}
    }
  }

  hearing
}

// ## Acting

// Returns a new resident, who has sent the comment "NAME's words".
pub fn Hearing.commenter(self, name: Str) -> TestClient {
  resident = joined(name)
  resident.send(Server.comments.send(@id, "{name}'s words"))
  resident
}

pub fn Hearing.picks(self, authors: [Str]) -> Seen<List<Pick>> {
  Seen.of(
    @desk().comments.filter(comment => authors.has(comment.author)).map(comment => comment.pick)
  )
}

pub fn Hearing.summarize(self, authors: [Str], text: SummaryText) -> Wording {
  @clerk.send(Server.summaries.add(@id, @picks(authors), text))
}

pub fn Hearing.move(self, authors: [Str], target: Wording) {
  @clerk.send(Server.summaries.move_under(@id, @picks(authors), Seen.of(target)))
}

// Returns the summary as it then reads.
pub fn Hearing.reword(self, was: Wording, text: SummaryText) -> Wording {
  _ = @clerk.send(Server.summaries.reword(@id, was.summary_id, Edit.of(was.text, text)))
  wordings = @desk().summaries.map(summary => summary.wording)
  wordings.first_where(it => it.summary_id == was.summary_id) else panic("it was just saved")
}

pub fn Hearing.rate(
  self,
  resident: TestClient,
  wording: Wording,
  verdict: Verdict,
  note: Str = "",
) {
  resident.send(Server.ratings.give(@id, Seen.of(wording), verdict, note))
}

// Every way in which an author can end an objection.
pub type Ending = taken_back | now_fair | comment_changed | withdrawn

pub fn Hearing.end_objection(
  self,
  author: TestClient,
  ending: Ending,
  changed_to: Str = "Other words",
) {
  own = author.send(Server.comments.mine(@id)).comment else panic("they've sent none")
  match ending {
    :taken_back => author.send(Server.ratings.take_back(@id))
    :now_fair => @rate(author, own.summary else panic("it isn't summarized"), :fair)
    :comment_changed => _ = author.send(Server.comments.change(@id, Edit.of(own.text, changed_to)))
    :withdrawn => author.send(Server.comments.withdraw(@id, Seen.of(own.text)))
  }
}

pub fn Hearing.withhold(self, author: Str, passage: Str, reason: Reason) {
  @clerk.send(Server.redactions.add(@id, @author_id(author), passage, reason))
}

pub fn Hearing.lift(self, author: Str, passage: Str) {
  comment = @comment_by(author)
  made = comment.redactions.first_where(it => it.withheld.passage == passage)
    else panic("it isn't withheld")
  @clerk.send(Server.redactions.lift(@id, comment.pick.author_id, made.id))
}

// Returns the kept record's id.
pub fn Hearing.keep(self) -> Text { @clerk.send(Server.minutes.keep(@id)) }

// ## Reading what the server sends

pub fn Hearing.desk(self) -> Desk { @clerk.send(Server.desk.get(@id)) }

pub fn Hearing.comment_by(self, author: Str) -> DeskComment {
  @desk().comments.first_where(comment => comment.author == author) else panic("they've sent none")
}

pub fn Hearing.author_id(self, author: Str) -> Text { copy @comment_by(author).pick.author_id }

// What's withheld from their comment, oldest first.
pub fn Hearing.passages(self, author: Str) -> List<Text> {
  @comment_by(author).redactions.map(it => it.withheld.passage)
}

pub fn Hearing.record(self) -> Record { anonymous().send(Server.record.get(@id)) }

pub fn Hearing.kept(self, id: Str) -> ShownRecord { anonymous().send(Server.minutes.get(@id, id)) }

// Where each comment stands, in the order of their authors' names.
pub fn Hearing.standings(self) -> List<Standing> {
  @desk().comments.sorted_by(comment => comment.author).map(comment => comment.standing)
}

// How many emails each of these people has been sent.
pub fn mail_counts(since: Checkpoint, names: [Str]) -> List<Int> {
  names.map(name => Int(since.outgoing_calls("MAIL {name}@example.com").size))
}

// ## Reading the page

pub fn Hearing.record_page(self) -> Text { "/proposals/{@id}" }
pub fn Hearing.comment_page(self) -> Text { "/proposals/{@id}/my-comment" }
pub fn Hearing.kept_page(self, id: Str) -> Text { "{@record_page()}/kept/{id}" }

pub fn Hearing.visit(self) -> BrowserTab { open_tab(@record_page(), browser: "visitor") }

pub fn Hearing.visit_kept(self, id: Str) -> BrowserTab {
  open_tab(@kept_page(id), browser: "visitor")
}

pub fn Hearing.open_desk(self) -> BrowserTab {
  tab = @clerk.open_tab(@record_page())
  tab.click("Clerk's desk")
  tab
}

pub fn Hearing.open_summaries(self) -> BrowserTab {
  @clerk.open_tab("{@record_page()}/desk?show=summaries")
}

// A record's four figures: confirmed, disputed, unanswered and not yet summarized.
pub fn counts(tab: BrowserTab) -> Text { tab.texts(css(".figure")).join(" ") }

// The text of each match, with its marks written short, such as [pupil].
pub fn shown(tab: BrowserTab, selector: Str) -> List<Text> {
  tab.texts(css(selector)).map(
    text => text
      .replace("withheld: identifies a pupil, private details", "[pupil+private]")
      .replace("withheld: identifies a pupil", "[pupil]")
      .replace("withheld: private details", "[private]")
      .replace("withheld: abuse", "[abuse]")
  )
}
