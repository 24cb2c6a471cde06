// Whatever a proposal said while it had comments can still be read.
import calls { Edit, Seen }
import tasks
import test_tabs { css, open_tab }
import server/scenarios { anonymous, day, kill, start, wait }
import ./account { joined }
import ./hearing { Hearing, counts, open_hearing }
import ./main { play }
import ./people { invited }
import ./proposals { Change, Details, sample_details }
import ./comments

with scenarios, test_tabs

fn edit_proposal(hearing: Hearing, make_edit: fn(edit Details)) {
  was = anonymous().send(Server.proposals.one(hearing.id)).details
  var details = copy was
  make_edit(edit details)
  _ = hearing.clerk.send(Server.proposals.update(hearing.id, Edit.of(was, details)))
}

test "a visitor reads what a proposal said before each change that was made under its comments" {
  play(() => {
    hearing = open_hearing()
    edit_proposal(hearing, it => { it.description = "Start at 9" })
    edit_proposal(hearing, it => { it.closes_at += day * 2 })
    (ann, bo) = (hearing.commenter("ann"), hearing.commenter("bo"))
    sleep = hearing.summarize(["ann", "bo"], "Sleep.")
    hearing.rate(ann, sleep, :wrong, note: "It's about buses")
    hearing.rate(bo, sleep, :fair)

    office = hearing.clerk.open_tab(hearing.record_page())
    for is_changed in [true, false] {
      office.click("Manage the proposal")
      office.click("Edit the proposal")
      if is_changed { office.type("What the board proposes", "Start at 7") }
      expect office.has_text(css("dialog"), "stays in the proposal's public history")
      office.click("Save")
    }

    wait(2h)
    edit_proposal(hearing, it => { it.closes_at -= day })

    tab = hearing.visit()
    expect tab.texts(css(".history dd")) == ["Start at 9", "Mar 4, 2027, 5:00 PM"]
    expect tab.texts(css(".history dt")) == ["The description was", "The deadline was"]
    expect tab.texts(css(".history h3"))
      == ["Changed Mar 1, 2027, 9:00 AM", "Changed Mar 1, 2027, 11:00 AM"]
    expect tab.texts(css(".description")) == ["Start at 7"]
    expect counts(tab) == "1 1 0 0"
    expect tab.has_text(css(".alert"), "changed 2 times after residents had commented")
  })
}

test "an edited proposal has one notice, which is the history's wherever that's shown" {
  play(() => {
    hearing = open_hearing()
    edited = "The clerk edited this proposal on Mar 1, 2027."
    edit_proposal(hearing, it => { it.title = "Second" })
    _ = hearing.commenter("ann")
    tab = open_tab(hearing.record_page())
    expect tab.is_visible(edited) and not tab.is_visible("Read what it said before")

    edit_proposal(hearing, it => { it.title = "Third" })
    tab.reload()
    expect not tab.is_visible(edited) and tab.is_visible("Read what it said before")
    expect joined("bo").open_tab(hearing.comment_page()).is_visible(edited)
  })
}

fn history_of(hearing: Hearing) -> List<Change> {
  anonymous().send(Server.proposals.history(hearing.id))
}

test "one save is one entry, with every part that it changed" {
  play(() => {
    hearing = open_hearing()
    _ = hearing.commenter("ann")
    tab = open_tab(hearing.record_page())
    expect tab.count(css(".history")) == 0 and not tab.is_visible("Read what it said before")
    edit_proposal(hearing, it => {
      it = Details { title: "Start earlier", description: "At 7.", closes_at: it.closes_at + 1h }
    })

    tab.reload()
    expect tab.count(css(".history h3")) == 1
    expect tab.texts(css(".history dd"))
      == ["Start school later", "The first bell would ring at 8:45.", "Mar 2, 2027, 5:00 PM"]
  })
}

test "the history outlasts the comments and a restart, and goes only with its proposal" {
  play(() => {
    hearing = open_hearing()
    ann = hearing.commenter("ann")
    edit_proposal(hearing, it => { it.title = "Second" })
    ann.send(Server.comments.withdraw(hearing.id, Seen.of("ann's words")))
    edit_proposal(hearing, it => { it.title = "Third" })
    kill()
    start([])
    expect history_of(hearing).map(it => it.title) == [some("Start school later")]

    hearing.clerk.send(Server.proposals.delete(hearing.id, Seen.of(sample_details("Third"))))
    expect history_of(hearing) fails e and e.kind is :not_found
  })
}

test "of two clerks who change a proposal at once, the one who succeeds leaves an entry" {
  play(() => {
    hearing = open_hearing()
    _ = hearing.commenter("ann")
    clerks = [copy hearing.clerk, invited("deputy", :clerk).0]
    _ = simulate(
      only: [],
      () => tasks.map_index(
        2,
        i => clerks[i].post_call(
          Server.proposals.update(
            hearing.id,
            Edit.of(sample_details(), sample_details("Title {i}")),
          )
        ),
      ),
    )

    expect history_of(hearing).map(it => it.title) == [some("Start school later")]
  })
}
