import calls { Edit }
import test_tabs { css }
import server/scenarios
import ./account { joined }
import ./counting { Answer }
import ./hearing { open_hearing }
import ./main { play }
import ./proposals { pass_deadline }
import ./comments

with scenarios

test "a resident rates their summary, even after the deadline, and can think again" with test_tabs {
  play(() => {
    hearing = open_hearing()
    ann = hearing.commenter("ann")
    _ = hearing.summarize(["ann"], "Sleep.")
    pass_deadline()
    tab = ann.open_tab(hearing.comment_page())
    expect tab.texts(css(".summary-text")) == ["Sleep."]
    tab.click("Send my answer")
    expect hearing.standings() == [:unanswered]

    tab.click("Partly fair")
    tab.type("What did it miss? (optional)", "The buses.")
    expect tab.has_text(css("form"), "will be shown to everyone")
    tab.click("Send my answer")
    expect tab.is_visible("You said: Partly fair") and tab.is_visible("“The buses.”")
    expect hearing.standings() == [:disputed]

    tab.click("Change my answer")
    expect tab.is_checked("Partly fair")
      and tab.value("What did it miss? (optional)") == "The buses."
    tab.click("Fair")
    tab.click("Send my answer")
    expect tab.is_visible("You said: Fair") and not tab.is_visible("“The buses.”")
    expect hearing.standings() == [:confirmed]

    tab.click("Take it back")
    expect not tab.is_checked("Fair") and hearing.standings() == [:unanswered]
  })
}

test "a note is still there after a stray press on Fair" with test_tabs {
  play(() => {
    hearing = open_hearing()
    ann = hearing.commenter("ann")
    _ = hearing.summarize(["ann"], "Sleep.")
    tab = ann.open_tab(hearing.comment_page())
    tab.click("Wrong")
    tab.type("What did it miss? (optional)", "The buses.")
    tab.click("Fair")
    tab.click("Wrong")
    expect tab.value("What did it miss? (optional)") == "The buses."
  })
}

test "the note that's sent is the last one typed, however the verdict wavers" with test_tabs {
  (had_answered, detour, verdict) = (each(true, false), each(Verdict.all), each(Verdict.all))
  play(() => {
    hearing = open_hearing()
    ann = hearing.commenter("ann")
    sleep = hearing.summarize(["ann"], "Sleep.")
    if had_answered { hearing.rate(ann, sleep, :wrong, note: "Sports.") }
    tab = ann.open_tab(hearing.comment_page())
    tab.click(if had_answered { "Change my answer" } else { "Wrong" })
    tab.type("What did it miss? (optional)", "The buses.")
    for choice in [detour, verdict] { tab.click(choice.label) }
    tab.click("Send my answer")
    note = if verdict is :fair { "" } else { "The buses." }
    expect hearing.desk().comments[0].answer == Answer { verdict, note }
    expect tab.screen().contains("The buses.") == (verdict is not :fair)
  })
}

test "nobody can rate a summary that doesn't hold their own comment" {
  play(() => {
    hearing = open_hearing()
    (_, bo, cy) = (hearing.commenter("ann"), hearing.commenter("bo"), hearing.commenter("cy"))

    // The two read alike, so only which summary it is can tell them apart.
    (anns, _) = (hearing.summarize(["ann"], "Sleep."), hearing.summarize(["bo"], "Sleep."))
    expect hearing.rate(bo, anns, :fair) fails e and e.message.contains("That isn't the summary")
    for other in [cy, joined("di"), copy hearing.clerk] {
      expect hearing.rate(other, anns, :fair) fails e
        and e.message == "You can only rate the summary that holds your own comment."
    }

    expect hearing.standings() == [:unanswered, :unanswered, :unsummarized]
  })
}

test "a rating doesn't follow a comment that's moved, and moving it back doesn't erase one" {
  play(() => {
    hearing = open_hearing()
    (ann, _) = (hearing.commenter("ann"), hearing.commenter("bo"))
    (sleep, buses) = (hearing.summarize(["ann"], "Sleep."), hearing.summarize(["bo"], "Buses."))
    hearing.rate(ann, sleep, :wrong)
    hearing.move(["ann"], buses)
    expect hearing.standings() == [:unanswered, :unanswered]
    hearing.move(["ann"], sleep)
    expect hearing.standings() == [:disputed, :unanswered]
  })
}

test "a resident whose comment has been moved can still take back their dispute" with test_tabs {
  play(() => {
    hearing = open_hearing()
    (ann, _) = (hearing.commenter("ann"), hearing.commenter("bo"))
    (sleep, buses) = (hearing.summarize(["ann"], "Sleep."), hearing.summarize(["bo"], "Buses."))
    hearing.rate(ann, sleep, :wrong)
    hearing.move(["ann"], buses)
    tab = ann.open_tab(hearing.comment_page())
    expect tab.has_text(css(".answer.objection"), "you said: Wrong")
    expect tab.has_text(css(".answer.objection"), "Your earlier objection is still public")
    tab.click("Take it back")
    hearing.move(["ann"], sleep)
    expect hearing.standings() == [:unanswered, :unanswered]
  })
}

test "a \"fair\" that a move has set aside can be taken back, and isn't called public"
    with test_tabs {
  play(() => {
    hearing = open_hearing()
    ann = hearing.commenter("ann")
    sleep = hearing.summarize(["ann"], "Sleep.")
    hearing.rate(ann, sleep, :fair)
    _ = hearing.summarize(["ann"], "Buses.")
    tab = ann.open_tab(hearing.comment_page())
    expect tab.has_text(css(".set-aside"), "you said: Fair")
    expect not tab.has_text(css(".set-aside"), "public")
    tab.click("Take it back")
    hearing.move(["ann"], sleep)
    expect hearing.standings() == [:unanswered]
  })
}

test "changing a comment removes its rating for good" {
  play(() => {
    hearing = open_hearing()
    ann = hearing.commenter("ann")
    sleep = hearing.summarize(["ann"], "Sleep.")
    hearing.rate(ann, sleep, :fair)
    _ = ann.send(Server.comments.change(hearing.id, Edit.of("ann's words", "Other words")))
    hearing.move(["ann"], sleep)
    expect hearing.standings() == [:unanswered]
  })
}

test "a resident is prompted for as long as their summary waits for an answer" with test_tabs {
  play(() => {
    hearing = open_hearing()
    (ann, bo) = (hearing.commenter("ann"), hearing.commenter("bo"))
    _ = hearing.summarize(["ann"], "Sleep.")
    page = if each(true, false) { "/" } else { hearing.record_page() }
    expect not bo.open_tab(page).is_visible("Read your summary")

    tab = ann.open_tab(page)
    tab.click("Read your summary")
    tab.click("Wrong")
    tab.click("Send my answer")
    tab.visit(page)
    expect not tab.is_visible("Read your summary") and not tab.is_visible("Write a comment")
  })
}
