import test_tabs { css, open_tab }
import server/scenarios
import ./account { join_by_form, joined }
import ./hearing { open_hearing }
import ./main { play }
import ./people { invited }
import ./proposals { pass_deadline, sample_details }

with scenarios

test "a visitor joins, and then sends, changes and withdraws a comment" with test_tabs {
  play(() => {
    tab = open_tab(open_hearing().record_page())
    tab.click("Write a comment")
    join_by_form(tab, "ann")
    tab.type("What do you want the board to know?", " ")
    tab.click("Send my comment")
    expect tab.is_visible("Write a comment of up to 5,000 characters.")
    tab.type("What do you want the board to know?", "Let them sleep.")
    tab.click("Send my comment")
    expect tab.texts(css("blockquote")) == ["Let them sleep."]

    tab.click("Change my comment")
    tab.type("Your words", "Let them sleep in.")
    tab.click("Save")
    expect tab.texts(css("blockquote")) == ["Let them sleep in."]

    tab.click("Withdraw")
    tab.click("Withdraw it")
    expect tab.value("What do you want the board to know?") == ""
  })
}

test "a resident has one comment on a proposal" {
  play(() => {
    hearing = open_hearing()
    ann = hearing.commenter("ann")
    expect ann.send(Server.comments.send(hearing.id, "And another thing")) fails e
      and e.message.contains("You've already commented")
    expect ann.send(Server.comments.mine(hearing.id)).comment?.text == "ann's words"
  })
}

test "only residents can comment" with test_tabs {
  play(() => {
    hearing = open_hearing()
    (official, _) = invited("olga", each(:board_member, :clerk, :admin))
    reason = "Only residents can send comments."
    expect official.open_tab(hearing.comment_page()).is_visible(reason)
    expect official.send(Server.comments.send(hearing.id, "Bravo")) fails e and e.message == reason
  })
}

test "after the deadline no comment is sent, changed or withdrawn" with test_tabs {
  play(() => {
    hearing = open_hearing()
    (ann, bo) = (hearing.commenter("ann"), joined("bo"))
    pass_deadline()
    reason = "Comments on this proposal have closed."
    expect bo.open_tab(hearing.comment_page()).is_visible(reason)
    expect bo.send(Server.comments.send(hearing.id, "Late")) fails e and e.message == reason

    expect not ann.open_tab(hearing.comment_page()).is_visible("Change my comment")
    expect ann.send(
      Server.comments.change(hearing.id, Edit.of("ann's words", "Other words"))
    ) fails e and e.message == reason
    expect ann.send(Server.comments.withdraw(hearing.id, Seen.of("ann's words"))) fails e
      and e.message == reason
  })
}

test "a proposal that has comments can't be deleted" {
  play(() => {
    hearing = open_hearing()
    _ = hearing.commenter("ann")
    expect hearing.clerk.send(
      Server.proposals.delete(hearing.id, Seen.of(sample_details()))
    ) fails e and e.message == "Residents have commented on this proposal, so it can't be deleted."
  })
}
