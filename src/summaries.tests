import calls { Edit }
import tasks
import server/scenarios
import ./hearing { Hearing, open_hearing }
import ./main { play }
import ./people { invited }
import ./proposals { post_proposal }
import ./state { CommentText }
import ./comments
import ./desk

with scenarios

test "a comment is under one summary at a time, and only an empty summary can be deleted" {
  play(() => {
    hearing = open_hearing()
    for name in ["ann", "bo"] { _ = hearing.commenter(name) }
    (sleep, buses) = (hearing.summarize(["ann"], "Sleep."), hearing.summarize(["bo"], "Buses."))
    deleting = Server.summaries.delete(hearing.id, Seen.of(buses))
    expect hearing.clerk.send(deleting) fails e
      and e.message == "Move its comments under another summary first."

    hearing.move(["bo"], sleep)
    hearing.clerk.send(deleting)
    expect hearing.desk().summaries.map(summary => summary.wording.text) == ["Sleep."]
    expect hearing.desk().comments.all(comment => comment.pick.summary_id == sleep.summary_id)
    expect hearing.move(["bo"], buses) fails e and e.message == "That summary has been deleted."
  })
}

test "a comment that's changed has to be summarized again" {
  play(() => {
    hearing = open_hearing()
    ann = hearing.commenter("ann")
    _ = hearing.summarize(["ann"], "Sleep.")
    text: CommentText = each("ann's words", "Other words")
    _ = ann.send(Server.comments.change(hearing.id, Edit.of("ann's words", text)))
    expect (hearing.desk().comments[0].pick.summary_id is none) == (text == "Other words")
  })
}

test "a clerk can't summarize words that have been changed or withdrawn since they read them" {
  play(() => {
    hearing = open_hearing()
    ann = hearing.commenter("ann")
    picks = hearing.picks(["ann"])
    scenarios.wait(1s)
    if each(true, false) {
      _ = ann.send(Server.comments.change(hearing.id, Edit.of("ann's words", "Other words")))
    } else {
      ann.send(Server.comments.withdraw(hearing.id, Seen.of("ann's words")))
    }

    expect hearing.clerk.send(Server.summaries.add(hearing.id, picks, "Sleep.")) fails e
      and e.message.contains("Choose them again.")
    expect hearing.desk().summaries.is_empty()
  })
}

test "a comment can't go under another proposal's summary" {
  play(() => {
    hearing = open_hearing()
    other = Hearing { ..hearing, id: post_proposal(hearing.clerk, "Close the pool") }
    _ = (hearing.commenter("ann"), other.commenter("bo"))
    expect other.move(["bo"], hearing.summarize(["ann"], "Sleep.")) fails e and e.kind is :not_found
  })
}

test "of two clerks who summarize a comment at once, one succeeds" {
  play(() => {
    hearing = open_hearing()
    _ = hearing.commenter("ann")
    clerks = [copy hearing.clerk, invited("deputy", :clerk).0]
    adding = Server.summaries.add(hearing.id, hearing.picks(["ann"]), "Sleep.")
    _ = simulate(only: [], () => tasks.map_index(2, i => clerks[i].post_call(adding)))
    expect hearing.desk().summaries.size == 1
  })
}

test "nobody but a clerk can see the desk, or write, fill or delete a summary" {
  play(() => {
    hearing = open_hearing()
    _ = hearing.commenter("ann")
    sleep = Seen.of(hearing.summarize(["ann"], "Sleep."))
    (picks, (other, _)) = (hearing.picks(["ann"]), invited("bo", each(:resident, :board_member)))
    for reply in [
      other.post_call(Server.desk.get(hearing.id)),
      other.post_call(Server.summaries.add(hearing.id, picks, "Buses.")),
      other.post_call(Server.summaries.move_under(hearing.id, picks, sleep)),
      other.post_call(Server.summaries.delete(hearing.id, sleep)),
    ] {
      expect reply.contains("Only the clerk can do that.")
    }
  })
}
