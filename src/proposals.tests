import test_tabs { css, open_tab }
import time
import server/scenarios { TestClient, anonymous, day, wait }
import ./main { play }
import ./people { invited }

// Scenes start on March 1, just after 09:00.
pub fn sample_details(title: Str = "Start school later") -> Details {
  closes_at = time.parse("2027-03-02T17:00:00Z") else panic("that's a valid time")
  Details { title, description: "The first bell would ring at 8:45.", closes_at }
}

pub fn post_proposal(clerk: TestClient, title: Str = "Start school later") -> Text {
  clerk.send(Server.proposals.add(sample_details(title)))
}

pub fn pass_deadline() { wait(day * 2) }

test "a clerk posts a proposal, but not with a deadline that has passed" with scenarios, test_tabs {
  play(() => {
    tab = invited("clerk", :clerk).0.open_tab("/")
    tab.click("Post a proposal")
    tab.type("Title", "Close the pool")
    tab.type("What the board proposes", "It leaks.")
    tab.type("Comments close", "2027-02-01T17:00")
    tab.click("Post it")
    expect tab.is_visible("That time has already passed.")
    tab.type("Comments close", "2027-04-01T17:00")
    tab.click("Post it")
    expect open_tab("/", browser: "visitor").texts(css(".proposal h3")) == ["Close the pool"]
  })
}

test "a visitor sees the newest proposal first, and which are open" with scenarios, test_tabs {
  play(() => {
    (clerk, _) = invited("clerk", :clerk)
    tab = open_tab("/")
    expect tab.is_visible("The board hasn't posted any proposals yet.")
    tab.close()
    pool = sample_details("Close the pool")
    _ = clerk.send(Server.proposals.add(Details { ..pool, closes_at: pool.closes_at + day * 7 }))
    _ = post_proposal(clerk)
    pass_deadline()
    later = open_tab("/")
    expect later.texts(css(".proposal h3")) == ["Start school later", "Close the pool"]
    expect later.texts(css(".proposal .status"))
      == ["Comments closed Mar 2, 2027", "Open for comment until Mar 9, 2027, 5:00 PM"]
  })
}

test "nobody but a clerk can post a proposal" with scenarios, test_tabs {
  play(() => {
    (ann, _) = invited("ann", each(:resident, :board_member))
    expect not ann.open_tab("/").is_visible("Post a proposal")
    expect post_proposal(ann) fails e and e.message == "Only the clerk can do that."
    expect post_proposal(anonymous()) fails e and e.kind is :signed_out
  })
}

test "a proposal says when its words were edited, and can be deleted" with scenarios, test_tabs {
  play(() => {
    (clerk, _) = invited("clerk", :clerk)
    id = post_proposal(clerk)
    tab = clerk.open_tab("/proposals/{id}")
    tab.click("Manage the proposal")
    tab.click("Edit the proposal")
    tab.type("What the board proposes", "The first bell would ring at 9.")
    tab.click("Save")
    expect tab.texts(css(".description")) == ["The first bell would ring at 9."]
    expect tab.is_visible("The clerk edited this proposal on Mar 1, 2027.")

    tab.click("Manage the proposal")
    tab.click("Delete the proposal")
    tab.click("Delete")
    expect tab.address() == "/"
    tab.visit("/proposals/{id}")
    expect tab.is_visible("There's no such proposal. It may have been deleted.")
  })
}

test "a deadline can be extended, but not moved into the past" with scenarios {
  play(() => {
    (clerk, _) = invited("clerk", :clerk)
    (id, was) = (post_proposal(clerk), sample_details())
    pass_deadline()
    too_soon = Edit.of(was, Details { ..was, closes_at: was.closes_at + 1h })
    expect clerk.send(Server.proposals.update(id, too_soon)) fails e
      and e.message == "That time has already passed."

    _ = clerk.send(Server.proposals.update(id, Edit.of(was, Details {
      ..was,
      closes_at: was.closes_at + day,
    })))

    reopened = anonymous().send(Server.proposals.one(id))
    expect reopened.is_open and reopened.edited_at is none
  })
}

test "a proposal whose title alone is edited says so too" with scenarios {
  play(() => {
    (clerk, _) = invited("clerk", :clerk)
    id = post_proposal(clerk)
    _ = clerk.send(
      Server.proposals.update(id, Edit.of(sample_details(), sample_details("Earlier")))
    )
    expect anonymous().send(Server.proposals.one(id)).edited_at is not none
  })
}
