import calls { Edit }
import test_tabs { css, role }
import server/scenarios { wait }
import ./hearing { busy_hearing, open_hearing }
import ./main { play }
import ./comments

with scenarios, test_tabs

test "the clerk sees every comment and how it's counted, with the unsummarized first" {
  play(() => {
    tab = busy_hearing().open_desk()
    expect tab.texts(css("tbody blockquote"))[..3] == ["jo's words", "ann's words", "bo's words"]
    expect tab.texts(css("tbody .badge")) == [
      "Not yet summarized", "Confirmed", "Disputed", "Disputed", "Unanswered", "Unanswered",
      "Confirmed", "Confirmed", "Confirmed", "Disputed",
    ]
    tab.type(css("input[type=search]"), "ivy")
    wait(1s)
    expect tab.texts(css("tbody small")) == ["Sleep."]
  })
}

test "the clerk summarizes two comments, and then adds a third to them" {
  play(() => {
    hearing = open_hearing()
    for name in ["ann", "bo", "cy", "di"] { _ = hearing.commenter(name) }
    tab = hearing.open_desk()
    expect tab.is_disabled("Write a summary")
    tab.click("Select ann")
    tab.click("Select cy")
    tab.click("Write a summary")
    expect tab.texts(css(".excerpts p")) == ["ann: ann's words", "cy: cy's words"]
    tab.type("What they said, in a sentence or two", "Sleep.")
    tab.click("Save the summary")
    expect hearing.standings() == [:unanswered, :unsummarized, :unanswered, :unsummarized]
    expect tab.is_disabled("Write a summary")

    tab.click("Select di")
    tab.click("Put under")
    tab.click(role(:menuitem, "Sleep."))
    expect tab.is_visible("Moved 1 comment.")
    expect tab.texts(css(".counts")) == ["3 unanswered, 1 not yet summarized"]
  })
}

test "a comment that changes after it's ticked has to be ticked again" {
  play(() => {
    hearing = open_hearing()
    (ann, _) = (hearing.commenter("ann"), hearing.commenter("bo"))
    _ = hearing.summarize(["bo"], "Sleep.")
    tab = hearing.open_desk()
    tab.click("Select ann")
    _ = ann.send(Server.comments.change(hearing.id, Edit.of("ann's words", "Other words")))
    wait(5s)
    tab.click("Put under")
    tab.click(role(:menuitem, "Sleep."))
    expect tab.has_text(css("body"), "Choose them again.")
    expect hearing.standings() == [:unsummarized, :unanswered]

    for _ in 0..2 { tab.click("Select ann") }
    tab.click("Put under")
    tab.click(role(:menuitem, "Sleep."))
    expect hearing.standings() == [:unanswered, :unanswered]
  })
}

test "a resident has no link to the desk, and is turned away from it" {
  play(() => {
    hearing = open_hearing()
    tab = hearing.commenter("ann").open_tab(hearing.record_page())
    expect not tab.is_visible("Clerk's desk")
    tab.visit("{hearing.record_page()}/desk")
    expect tab.is_visible("Only the clerk can do that.")
  })
}

// ## Mending summaries

test "the desk says which summaries need splitting or rewriting, and lists those first" {
  play(() => {
    hearing = busy_hearing()
    expect hearing.open_desk().texts(role(:tab))
      == ["Comments 1 to summarize", "Summaries 2 to fix"]
    _ = hearing.summarize(["jo"], "Cost.")
    tab = hearing.open_summaries()
    expect tab.texts(role(:tab)) == ["Comments", "Summaries 2 to fix"]
    expect tab.texts(css(".summary-text")) == ["Sleep.", "Buses.", "Cost."]
    expect tab.texts(css(".advice"))
      == ["Needs splitting", "Needs rewriting", "Waiting for answers"]
    expect tab.texts(css(".objection blockquote")) == ["ivy's words", "bo's words", "cy's words"]
    tab.click("Read the confirmed and unanswered comments (1)")
    expect tab.is_visible("jo's words") and tab.is_visible("No answer")
  })
}

test "a split moves those who were misheard, and the rest keep their ratings" {
  play(() => {
    tab = busy_hearing().open_summaries()
    tab.click("Split Sleep.")
    expect tab.is_checked("Move ivy") and not tab.is_checked("Move flo")
    tab.type("Their new summary", "Sports.")
    tab.click("Move ivy")
    tab.click("Split off 0 comments")
    expect tab.is_visible("Choose at least one comment.")
    tab.click("Move ivy")
    tab.click("Split off 1 comment")
    expect tab.texts(css(".summary-text")) == ["Buses.", "Sports.", "Sleep."]
    expect tab.texts(css(".advice"))
      == ["Needs rewriting", "Waiting for answers", "Confirmed by all"]
    expect tab.texts(css("article .counts"))[1..] == ["1 unanswered", "3 confirmed"]
  })
}

test "the clerk is told how many ratings a rewording clears" {
  play(() => {
    tab = busy_hearing().open_summaries()
    tab.click("Reword Buses.")
    expect tab.has_text(css("dialog .alert"), "This clears 3 ratings")
    tab.type("New wording", "Buses, and walkers.")
    tab.click("Save the wording")
    expect tab.texts(css("article .counts")) == ["3 confirmed, 1 disputed", "5 unanswered"]
  })
}

test "one clerk's rewording doesn't silently replace another's" {
  play(() => {
    hearing = open_hearing()
    _ = hearing.commenter("ann")
    first = hearing.summarize(["ann"], "Sleep.")
    tab = hearing.open_summaries()
    tab.click("Reword Sleep.")
    tab.type("New wording", "Naps.")
    _ = hearing.reword(first, "Rest.")
    tab.click("Save the wording")
    expect tab.has_text(css("dialog"), "while you were editing")
    expect hearing.desk().summaries[0].wording.text == "Rest."
  })
}

test "the clerk deletes a summary once it's empty" {
  play(() => {
    hearing = open_hearing()
    _ = hearing.commenter("ann")
    _ = (hearing.summarize(["ann"], "Sleep."), hearing.summarize(["ann"], "Buses."))
    tab = hearing.open_summaries()
    expect not tab.is_visible("Delete Buses.")
    tab.click("Delete Sleep.")
    expect tab.texts(css(".summary-text")) == ["Buses."]
  })
}
