import test_tabs { css, open_tab }
import server/scenarios
import ./account { join_by_form, joined, signed_in }
import ./hearing { Hearing, open_hearing }
import ./main { play }
import ./people { invited }
import ./proposals { pass_deadline, post_proposal, sample_details }

with scenarios

test "a visitor joins, and then sends, changes and withdraws a comment" with test_tabs {
  play(() => {
    tab = open_tab(open_hearing().record_page())
    tab.click("Write a comment")
    join_by_form(tab, "ann")
    tab.type("What do you want the board to know?", " ")
    tab.click("Send my comment")
    expect tab.is_visible("Write a comment of up to 5,000 characters.")
    tab.type("What do you want the board to know?", "Let them sleep.")
    tab.click("Send my comment")
    expect tab.texts(css("blockquote")) == ["Let them sleep."]

    tab.click("Change my comment")
    tab.type("Your words", "Let them sleep in.")
    tab.click("Save")
    expect tab.texts(css("blockquote")) == ["Let them sleep in."]

    tab.click("Withdraw")
    tab.click("Withdraw it")
    expect tab.value("What do you want the board to know?") == ""
  })
}

test "a resident has one comment on a proposal" {
  play(() => {
    hearing = open_hearing()
    ann = hearing.commenter("ann")
    expect ann.send(Server.comments.send(hearing.id, "And another thing")) fails e
      and e.message.contains("You've already commented")
    expect ann.send(Server.comments.mine(hearing.id)).comment?.text == "ann's words"
  })
}

test "only residents can comment" with test_tabs {
  play(() => {
    hearing = open_hearing()
    (official, _) = invited("olga", each(:board_member, :clerk, :admin))
    reason = "Only residents can send comments."
    expect official.open_tab(hearing.comment_page()).is_visible(reason)
    expect official.send(Server.comments.send(hearing.id, "Bravo")) fails e and e.message == reason
  })
}

test "after the deadline no comment is sent, changed or withdrawn" with test_tabs {
  play(() => {
    hearing = open_hearing()
    (ann, bo) = (hearing.commenter("ann"), joined("bo"))
    pass_deadline()
    reason = "Comments on this proposal have closed."
    expect not bo.open_tab(hearing.record_page()).is_visible("Write a comment")
    expect bo.open_tab(hearing.comment_page()).is_visible(reason)
    expect bo.send(Server.comments.send(hearing.id, "Late")) fails e and e.message == reason

    expect not ann.open_tab(hearing.comment_page()).is_visible("Change my comment")
    expect ann.send(
      Server.comments.change(hearing.id, Edit.of("ann's words", "Other words"))
    ) fails e and e.message == reason
    expect ann.send(Server.comments.withdraw(hearing.id, Seen.of("ann's words"))) fails e
      and e.message == reason
  })
}

test "a proposal that has comments can't be deleted" {
  play(() => {
    hearing = open_hearing()
    _ = hearing.commenter("ann")
    expect hearing.clerk.send(
      Server.proposals.delete(hearing.id, Seen.of(sample_details()))
    ) fails e and e.message == "Residents have commented on this proposal, so it can't be deleted."
  })
}

test "a comment on one proposal isn't taken for one on another" with test_tabs {
  play(() => {
    hearing = open_hearing()
    other = Hearing { ..hearing, id: post_proposal(hearing.clerk, "Close the pool") }
    tab = hearing.commenter("ann").open_tab("/")
    expect tab.texts(css(".proposal")).map(card => card.contains("You commented")) == [false, true]
    tab.visit(other.record_page())
    expect tab.is_visible("Write a comment")
  })
}

test "a resident who joins the board can still answer for their comment" with test_tabs {
  play(() => {
    (hearing, (ann, ann_id)) = (open_hearing(), invited("ann"))
    ann.send(Server.comments.send(hearing.id, "Let them sleep."))
    _ = hearing.summarize(["ann"], "Buses.")
    signed_in("admin").send(Server.people.set_role(ann_id, :board_member))
    tab = signed_in("ann").open_tab(hearing.record_page())
    tab.click("Your comment")
    tab.click("Wrong")
    tab.click("Send my answer")
    expect hearing.standings() == [:disputed]
  })
}

test "an old screen can't withdraw or overwrite words that its author has changed since" {
  play(() => {
    hearing = open_hearing()
    ann = hearing.commenter("ann")
    _ = ann.send(Server.comments.change(hearing.id, Edit.of("ann's words", "New words")))
    expect ann.send(Server.comments.withdraw(hearing.id, Seen.of("ann's words"))) fails _
    expect ann.send(Server.comments.change(hearing.id, Edit.of("ann's words", "Others"))) fails _
    expect ann.send(Server.comments.mine(hearing.id)).comment?.text == "New words"
  })
}
