// Whatever a proposal said while it had comments can still be read.
import calls { Edit }
import test_tabs { css, open_tab }
import server/scenarios { anonymous, day, wait }
import ./hearing { Hearing, open_hearing }
import ./main { play }
import ./proposals { Details }

with scenarios, test_tabs

fn edit_proposal(hearing: Hearing, make_edit: fn(edit Details)) {
  was = anonymous().send(Server.proposals.one(hearing.id)).details
  var details = copy was
  make_edit(edit details)
  _ = hearing.clerk.send(Server.proposals.update(hearing.id, Edit.of(was, details)))
}

test "a visitor reads what a proposal said before each change that was made under its comments" {
  play(() => {
    hearing = open_hearing()
    edit_proposal(hearing, it => { it.description = "Start at 9" })
    edit_proposal(hearing, it => { it.closes_at += day * 2 })
    (ann, bo) = (hearing.commenter("ann"), hearing.commenter("bo"))
    sleep = hearing.summarize(["ann", "bo"], "Sleep.")
    hearing.rate(ann, sleep, :wrong, note: "It's about buses")
    hearing.rate(bo, sleep, :fair)

    office = hearing.clerk.open_tab(hearing.record_page())
    for is_changed in [true, false] {
      office.click("Manage the proposal")
      office.click("Edit the proposal")
      if is_changed { office.type("What the board proposes", "Start at 7") }
      office.click("Save")
    }

    wait(2h)
    edit_proposal(hearing, it => { it.closes_at -= day })

    tab = open_tab(hearing.record_page(), browser: "visitor")
    expect tab.texts(css(".history dd")) == ["Start at 9", "Mar 4, 2027, 5:00 PM"]
    expect tab.texts(css(".history dt")) == ["The description was", "The deadline was"]
    expect tab.texts(css(".history h3"))
      == ["Changed Mar 1, 2027, 9:00 AM", "Changed Mar 1, 2027, 11:00 AM"]
    expect tab.texts(css(".description")) == ["Start at 7"]
    expect tab.texts(css(".figure")) == ["1", "1", "0", "0"]
  })
}
