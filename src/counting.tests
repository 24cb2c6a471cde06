// These play a whole hearing against the real server, and then check the public record.
import calls { Edit, Seen }
import tasks
import test_tabs { css }
import server/scenarios { TestClient, anonymous, kill, start, wait }
import ./account { joined }
import ./hearing { Hearing, busy_hearing, open_hearing }
import ./main { play }
import ./record { Record }
import ./ratings
import ./comments
import ./summaries

with scenarios

fn public_record(hearing: Hearing) -> Record { anonymous().send(Server.record.get(hearing.id)) }

// ## Against a plain model

type Who = ann | bo
type Step = fair | partly_fair | wrong | take_back | split_off | reword | change | start_again

// The model keeps a resident's count directly, and each step overwrites it as the brief says.
data Modeled { client: TestClient, text: Text, wording: Wording?, count: Standing }

fn take_step(hearing: Hearing, edit model: List<Modeled>, who: Who, step: Step) {
  if step is :reword { return reword_over(hearing, edit model, who) }
  edit me = model[Int(who)]
  match step {
    :fair => rate(hearing, edit me, :fair, :confirmed)
    :partly_fair => rate(hearing, edit me, :partly_fair, :disputed)
    :wrong => rate(hearing, edit me, :wrong, :disputed)
    :take_back => {
      me.client.send(Server.ratings.take_back(hearing.id))
      if me.wording is not none { me.count = :unanswered }
    }
    :split_off => {
      me.wording = hearing.summarize([who.name], "Sleep.")
      me.count = :unanswered
    }
    else => write_anew(hearing, edit me, withdraws: step is :start_again)
  }
}

fn rate(hearing: Hearing, edit me: Modeled, verdict: Verdict, count: Standing) {
  hearing.rate(me.client, me.wording else return, verdict)
  me.count = count
}

fn reword_over(hearing: Hearing, edit model: List<Modeled>, who: Who) {
  was = copy (model[Int(who)].wording else return)
  reworded = hearing.reword(was, if was.text == "Sleep." { "Rest." } else { "Sleep." })
  for edit other in model {
    if other.wording != was { continue }
    other.wording = reworded
    other.count = :unanswered
  }
}

fn write_anew(hearing: Hearing, edit me: Modeled, withdraws: Bool) {
  text: Text = "{me.text}!"
  if withdraws {
    me.client.send(Server.comments.withdraw(hearing.id, Seen.of(me.text)))
    me.client.send(Server.comments.send(hearing.id, text))
  } else {
    _ = me.client.send(Server.comments.change(hearing.id, Edit.of(me.text, text)))
  }

  me = Modeled { ..me, text, wording: none, count: :unsummarized }
}

test "the record matches a plain model after every step" (steps: List<(Who, Step)>) {
  set_time_limit(5m)
  play(() => {
    hearing = open_hearing()
    clients = Who.all.map(who => hearing.commenter(who.name))
    wording = hearing.summarize(["ann", "bo"], "Sleep.")
    var model = Who.all.map(who => Modeled {
      client: clients[Int(who)],
      text: "{who.name}'s words",
      wording,
      count: :unanswered,
    })

    for (who, step) in steps {
      take_step(hearing, edit model, who, step)
      shown = public_record(hearing)
      for kind in Standing.all {
        expect shown.tally.count(kind) == model.count(it => it.count == kind)
      }

      quoted = shown.summaries.flat_map(summary => summary.disputes.map(it => it.text))
      expect quoted.sorted() == model.filter(it => it.count is :disputed).map(it => it.text)
      expect shown.summaries.sum(it => it.tally.total()) + shown.tally.unsummarized == 2
    }
  })
}

// ## When things go wrong

test "ratings that race a rewording never count for the new words" {
  play(() => {
    hearing = open_hearing()
    residents = ["ann", "bo"].map(name => hearing.commenter(name))
    sleep = hearing.summarize(["ann", "bo"], "Sleep.")
    rating = Server.ratings.give(hearing.id, Seen.of(sleep), :fair, "")
    rewording = Server.summaries.reword(hearing.id, sleep.summary_id, Edit.of("Sleep.", "Rest."))
    _ = simulate(only: [], () => tasks.map_index(3, i => {
      if i < 2 { residents[i].post_call(rating) } else { hearing.clerk.post_call(rewording) }
    }))

    expect hearing.standings() == [:unanswered, :unanswered]
  })
}

test "a comment is sent once, whatever the network does" with test_tabs {
  play(() => {
    hearing = open_hearing()
    tab = joined("ann").open_tab(hearing.comment_page())
    tab.type("What do you want the board to know?", "Let them sleep.")
    tab.set_network(each(:lost_request(1), :lost_reply(1), :repeat(5s)))
    tab.click("Send my comment")
    wait(45s)
    expect tab.texts(css("blockquote")) == ["Let them sleep."]
    expect not tab.has_text(css("body"), "already commented")
    expect hearing.standings() == [:unsummarized]
  })
}

test "a summary is saved once, even if the server crashes or its disk fails" {
  set_time_limit(5m)
  play(() => {
    hearing = open_hearing()
    for name in ["ann", "bo"] { _ = hearing.commenter(name) }
    adding = Server.summaries.add(hearing.id, hearing.picks(["ann", "bo"]), "Sleep.")
    same_call = hearing.clerk.with_header("idempotency-key", "first-summary")
    _ = simulate(() => same_call.post_call(adding))
    _ = same_call.send(adding)
    expect public_record(hearing).summaries.map(it => it.tally.unanswered) == [2]
  })
}

test "the record is the same after a restart" {
  play(() => {
    hearing = busy_hearing()
    _ = hearing.reword(hearing.desk().summaries[0].wording, "Buses, and walkers.")
    before = public_record(hearing)
    kill()
    start([])
    expect public_record(hearing) == before
  })
}
