import calls { Edit }
import test_tabs { css, role }
import server/scenarios { wait }
import ./hearing { busy_hearing, open_hearing }
import ./main { play }
import ./comments

with scenarios, test_tabs

test "the clerk sees every comment and how it's counted, with the unsummarized first" {
  play(() => {
    tab = busy_hearing().open_desk()
    expect tab.texts(css("tbody blockquote"))[..3] == ["jo's words", "ann's words", "bo's words"]
    expect tab.texts(css("tbody .badge")) == [
      "Not yet summarized", "Confirmed", "Disputed", "Disputed", "Unanswered", "Unanswered",
      "Confirmed", "Confirmed", "Confirmed", "Disputed",
    ]
    tab.type(css("input[type=search]"), "ivy")
    wait(1s)
    expect tab.texts(css("tbody small")) == ["Sleep."]
  })
}

test "the clerk summarizes two comments, and then adds a third to them" {
  play(() => {
    hearing = open_hearing()
    for name in ["ann", "bo", "cy", "di"] { _ = hearing.commenter(name) }
    tab = hearing.open_desk()
    expect tab.is_disabled("Write a summary")
    tab.click("Select ann")
    tab.click("Select cy")
    tab.click("Write a summary")
    expect tab.texts(css(".excerpts p")) == ["ann: ann's words", "cy: cy's words"]
    tab.type("What they said, in a sentence or two", "Sleep.")
    tab.click("Save the summary")
    expect hearing.standings() == [:unanswered, :unsummarized, :unanswered, :unsummarized]
    expect tab.is_disabled("Write a summary")

    tab.click("Select di")
    tab.click("Put under")
    tab.click(role(:menuitem, "Sleep."))
    expect tab.is_visible("Moved 1 comment.")
    expect tab.texts(css(".counts")) == ["3 unanswered, 1 not yet summarized"]
  })
}

test "a comment that changes after it's ticked has to be ticked again" {
  play(() => {
    hearing = open_hearing()
    (ann, _) = (hearing.commenter("ann"), hearing.commenter("bo"))
    _ = hearing.summarize(["bo"], "Sleep.")
    tab = hearing.open_desk()
    tab.click("Select ann")
    _ = ann.send(Server.comments.change(hearing.id, Edit.of("ann's words", "Other words")))
    wait(5s)
    tab.click("Put under")
    tab.click(role(:menuitem, "Sleep."))
    expect tab.has_text(css("body"), "Choose them again.")
    expect hearing.standings() == [:unsummarized, :unanswered]

    for _ in 0..2 { tab.click("Select ann") }
    tab.click("Put under")
    tab.click(role(:menuitem, "Sleep."))
    expect hearing.standings() == [:unanswered, :unanswered]
  })
}

test "a resident has no link to the desk, and is turned away from it" {
  play(() => {
    hearing = open_hearing()
    tab = hearing.commenter("ann").open_tab(hearing.record_page())
    expect not tab.is_visible("Clerk's desk")
    tab.visit("{hearing.record_page()}/desk")
    expect tab.is_visible("Only the clerk can do that.")
  })
}
