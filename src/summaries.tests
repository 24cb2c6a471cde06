import calls { Edit }
import tasks
import test_tabs { css, open_tab }
import server/scenarios
import ./hearing { Hearing, busy_hearing, counts, open_hearing }
import ./main { play }
import ./people { invited }
import ./proposals { post_proposal }
import ./state { CommentText }
import ./comments
import ./desk

with scenarios

test "a comment is under one summary at a time, and only an empty summary can be deleted" {
  play(() => {
    hearing = open_hearing()
    for name in ["ann", "bo"] { _ = hearing.commenter(name) }
    (sleep, buses) = (hearing.summarize(["ann"], "Sleep."), hearing.summarize(["bo"], "Buses."))
    deleting = Server.summaries.delete(hearing.id, Seen.of(buses))
    expect hearing.clerk.send(deleting) fails e
      and e.message == "Move its comments under another summary first."

    hearing.move(["bo"], sleep)
    hearing.clerk.send(deleting)
    expect hearing.desk().summaries.map(summary => summary.wording.text) == ["Sleep."]
    expect hearing.desk().comments.all(comment => comment.pick.summary_id == sleep.summary_id)
    expect hearing.move(["bo"], buses) fails e and e.message == "That summary has been deleted."
  })
}

test "a comment that's changed has to be summarized again" {
  play(() => {
    hearing = open_hearing()
    ann = hearing.commenter("ann")
    _ = hearing.summarize(["ann"], "Sleep.")
    text: CommentText = each("ann's words", "Other words")
    _ = ann.send(Server.comments.change(hearing.id, Edit.of("ann's words", text)))
    expect (hearing.desk().comments[0].pick.summary_id is none) == (text == "Other words")
  })
}

test "a clerk can't summarize words that have been changed or withdrawn since they read them" {
  play(() => {
    hearing = open_hearing()
    ann = hearing.commenter("ann")
    picks = hearing.picks(["ann"])
    scenarios.wait(1s)
    if each(true, false) {
      _ = ann.send(Server.comments.change(hearing.id, Edit.of("ann's words", "Other words")))
    } else {
      ann.send(Server.comments.withdraw(hearing.id, Seen.of("ann's words")))
    }

    expect hearing.clerk.send(Server.summaries.add(hearing.id, picks, "Sleep.")) fails e
      and e.message.contains("Choose them again.")
    expect hearing.desk().summaries.is_empty()
  })
}

test "a comment can't go under another proposal's summary" {
  play(() => {
    hearing = open_hearing()
    other = Hearing { ..hearing, id: post_proposal(hearing.clerk, "Close the pool") }
    _ = (hearing.commenter("ann"), other.commenter("bo"))
    expect other.move(["bo"], hearing.summarize(["ann"], "Sleep.")) fails e and e.kind is :not_found
  })
}

test "of two clerks who summarize a comment at once, one succeeds" {
  play(() => {
    hearing = open_hearing()
    _ = hearing.commenter("ann")
    clerks = [copy hearing.clerk, invited("deputy", :clerk).0]
    adding = Server.summaries.add(hearing.id, hearing.picks(["ann"]), "Sleep.")
    _ = simulate(only: [], () => tasks.map_index(2, i => clerks[i].post_call(adding)))
    expect hearing.desk().summaries.size == 1
  })
}

test "nobody but a clerk can see the desk, or write, fill, reword or delete a summary" {
  play(() => {
    hearing = open_hearing()
    _ = hearing.commenter("ann")
    sleep = Seen.of(hearing.summarize(["ann"], "Sleep."))
    (picks, (other, _)) = (hearing.picks(["ann"]), invited("bo", each(:resident, :board_member)))
    for reply in [
      other.post_call(Server.desk.get(hearing.id)),
      other.post_call(Server.summaries.add(hearing.id, picks, "Buses.")),
      other.post_call(Server.summaries.move_under(hearing.id, picks, sleep)),
      other.post_call(
        Server.summaries.reword(hearing.id, sleep.value.summary_id, Edit.of("Sleep.", "Rest."))
      ),
      other.post_call(Server.summaries.delete(hearing.id, sleep)),
    ] {
      expect reply.contains("Only the clerk can do that.")
    }
  })
}

// ## Rewording

test "rewording clears just that summary's ratings, and the record says so" with test_tabs {
  play(() => {
    hearing = busy_hearing()
    _ = hearing.reword(hearing.desk().summaries[0].wording, "Buses, and walkers.")
    tab = open_tab(hearing.record_page())
    expect counts(tab) == "3 1 5 1"
    expect tab.texts(css("blockquote")) == ["ivy's words", "bo's words", "cy's words"]
    expect tab.texts(css("h4")) == [
      "1 resident says they were misheard",
      "2 residents objected to an earlier summary and haven't answered since",
    ]
    tab.click("Reworded 1 time, which cleared its ratings")
    expect tab.is_visible("“Buses.”")
    expect tab.is_visible("Replaced Mar 1, 2027, with 1 confirmed and 2 disputed")
  })
}

test "respacing a summary keeps its ratings, and changing it back doesn't revive them" {
  play(() => {
    hearing = open_hearing()
    ann = hearing.commenter("ann")
    first = hearing.summarize(["ann"], "More sleep.")
    hearing.rate(ann, first, :fair)
    expect hearing.reword(first, " More  sleep.\n") == first
    expect hearing.standings() == [:confirmed]

    _ = hearing.reword(hearing.reword(first, "More rest."), "More sleep.")
    expect hearing.standings() == [:unanswered]
  })
}

test "pasting a summary back with a no-break space doesn't take a dispute off the record" {
  play(() => {
    hearing = open_hearing()
    ann = hearing.commenter("ann")
    first = hearing.summarize(["ann"], "Start at 9 AM.")
    hearing.rate(ann, first, :wrong)
    _ = hearing.reword(first, "Start at 9\u{a0}AM.")
    expect hearing.standings() == [:disputed]
  })
}

test "a space of any kind is spacing, but parting or joining words is a rewording" {
  play(() => {
    hearing = open_hearing()
    _ = hearing.commenter("ann")
    first = hearing.summarize(["ann"], "Buses are now here.")
    for code in 0..0x10000 {
      space = "{Char.of(code) else continue}"
      if not space.is_blank() { continue }
      expect hearing.reword(first, "{space}Buses {space}are{space} now here.{space}") == first
    }

    joined = hearing.reword(first, "Buses are now\u{200b}here.")
    expect joined.revision == 1 and hearing.reword(joined, "Buses are nowhere.") == joined
    expect hearing.reword(joined, "Buses are now\u{202f}here.").revision == 2
  })
}

test "a resident is asked again after a rewording, and shown what changed" with test_tabs {
  play(() => {
    hearing = open_hearing()
    ann = hearing.commenter("ann")
    first = hearing.summarize(["ann"], "Teenagers need more sleep on school nights")
    hearing.rate(ann, first, :fair)
    _ = hearing.reword(first, "Teenagers need more rest on school nights")
    tab = ann.open_tab(hearing.comment_page())
    expect not tab.is_checked("Fair")
    tab.click("This has changed since you answered, so we're asking again")
    expect tab.has_text(css("del"), "sleep") and tab.has_text(css("ins"), "rest")
  })
}

test "an answer that a rewording overtakes isn't counted for the new words" with test_tabs {
  play(() => {
    hearing = open_hearing()
    ann = hearing.commenter("ann")
    first = hearing.summarize(["ann"], "Start later.")
    tab = ann.open_tab(hearing.comment_page())
    tab.click("Fair")
    tab.set_network(:late_request(2s))
    tab.click("Send my answer")
    _ = hearing.reword(first, "Start earlier.")
    scenarios.wait(10s)
    expect tab.has_text(css("body"), "Please read it again.")
    expect hearing.standings() == [:unanswered]
  })
}

test "a clerk can't put a comment under words that have changed since they read them" {
  play(() => {
    hearing = open_hearing()
    for name in ["ann", "bo"] { _ = hearing.commenter(name) }
    first = hearing.summarize(["ann"], "Start later.")
    second = hearing.reword(first, "Start earlier.")
    expect hearing.move(["bo"], first) fails _
    expect hearing.standings() == [:unanswered, :unsummarized]
    hearing.move(["bo"], second)
    expect hearing.standings() == [:unanswered, :unanswered]
  })
}
