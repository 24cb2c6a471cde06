// The counts through races, lost replies and crashes. model.tests has them through ordinary steps.
import calls { Edit, Seen }
import tasks
import test_tabs { css }
import server/scenarios { kill, start, wait }
import ./account { joined }
import ./hearing { busy_hearing, open_hearing }
import ./main { play }
import ./ratings
import ./summaries

with scenarios

test "ratings that race a rewording never count for the new words" {
  play(() => {
    hearing = open_hearing()
    residents = ["ann", "bo"].map(name => hearing.commenter(name))
    sleep = hearing.summarize(["ann", "bo"], "Sleep.")
    rating = Server.ratings.give(hearing.id, Seen.of(sleep), :fair, "")
    rewording = Server.summaries.reword(hearing.id, sleep.summary_id, Edit.of("Sleep.", "Rest."))
    _ = simulate(only: [], () => tasks.map_index(3, i => {
      if i < 2 { residents[i].post_call(rating) } else { hearing.clerk.post_call(rewording) }
    }))

    expect hearing.standings() == [:unanswered, :unanswered]
  })
}

test "a comment is sent once, whatever the network does" with test_tabs {
  play(() => {
    hearing = open_hearing()
    tab = joined("ann").open_tab(hearing.comment_page())
    tab.type("What do you want the board to know?", "Let them sleep.")
    tab.set_network(each(:lost_request(1), :lost_reply(1), :repeat(5s)))
    tab.click("Send my comment")
    wait(45s)
    expect tab.texts(css("blockquote")) == ["Let them sleep."]
    expect not tab.has_text(css("body"), "already commented")
    expect hearing.standings() == [:unsummarized]
  })
}

test "a summary is saved once, even if the server crashes or its disk fails" {
  set_time_limit(5m)
  play(() => {
    hearing = open_hearing()
    for name in ["ann", "bo"] { _ = hearing.commenter(name) }
    adding = Server.summaries.add(hearing.id, hearing.picks(["ann", "bo"]), "Sleep.")
    same_call = hearing.clerk.with_header("idempotency-key", "first-summary")
    _ = simulate(() => same_call.post_call(adding))
    _ = same_call.send(adding)
    expect hearing.record().summaries.map(it => it.tally.unanswered) == [2]
  })
}

test "the record is the same after a restart" {
  play(() => {
    hearing = busy_hearing()
    _ = hearing.reword(hearing.desk().summaries[0].wording, "Buses, and walkers.")
    before = hearing.record()
    kill()
    start([])
    expect hearing.record() == before
  })
}
