import test_tabs { css, open_tab }
import server/scenarios { becomes_true }
import ./account { join_by_form, joined, sign_in_by_form }
import ./hearing { Hearing, busy_hearing, counts, open_hearing }
import ./main { play }
import ./people { invited }
import ./proposals { post_proposal }
import ./comments

with scenarios, test_tabs

test "a visitor and a board member see each summary's count, and then the misheard in full" {
  play(() => {
    hearing = busy_hearing()
    _ = Hearing { ..hearing, id: post_proposal(hearing.clerk, "Close the pool") }.commenter("zed")
    page = hearing.record_page()
    tab = if each(true, false) {
      open_tab(page)
    } else {
      invited("olga", :board_member).0.open_tab(page)
    }

    expect tab.is_visible("10 residents have commented")
    expect tab.texts(css(".figures dt"))
      == ["Confirmed", "Disputed", "Unanswered", "Not yet summarized"]
    expect counts(tab) == "4 3 2 1"
    bubbles = ["confirmed", "disputed", "unanswered", "unsummarized"].map(
      kind => tab.count(css(".overview .bubbles .{kind}"))
    )
    expect bubbles == [4, 3, 2, 1]

    expect tab.texts(css(".summary h3")) == ["Sleep.", "Buses."]
    expect tab.texts(css(".supporters")) == ["3 confirmed supporters", "1 confirmed supporter"]
    expect tab.texts(css(".counts"))
      == ["3 confirmed, 1 disputed", "1 confirmed, 2 disputed, 2 unanswered"]
    expect tab.texts(css("h4"))
      == ["1 resident says they were misheard", "2 residents say they were misheard"]
    expect tab.texts(css("figcaption strong")) == ["ivy", "bo", "cy"]
    expect tab.texts(css("figcaption .badge")) == ["Wrong", "Partly fair", "Partly fair"]
    expect tab.texts(css("blockquote")) == ["ivy's words", "bo's words", "cy's words"]
    expect tab.texts(css(".note")) == ["What the summary missed: I meant sports."]
    for name in ["ann", "di", "jo"] { expect not tab.received_text().contains("{name}'s words") }

    tab.visit("/")
    expect tab.texts(css(".counts"))
      == ["1 not yet summarized", "4 confirmed, 3 disputed, 2 unanswered, 1 not yet summarized"]
  })
}

test "an open record follows a comment from one count to the next" {
  play(() => {
    hearing = open_hearing()
    tab = open_tab(hearing.record_page())
    expect tab.is_visible("No comments yet") and counts(tab) == "0 0 0 0"
    ann = hearing.commenter("ann")
    expect becomes_true(5s, () => counts(tab) == "0 0 0 1")
    sleep = hearing.summarize(["ann"], "Sleep.")
    expect becomes_true(5s, () => counts(tab) == "0 0 1 0")
    expect tab.texts(css(".supporters")) == ["0 confirmed supporters"]
    hearing.rate(ann, sleep, :wrong)
    expect becomes_true(5s, () => counts(tab) == "0 1 0 0")
    expect tab.is_visible("ann's words")
    hearing.rate(ann, sleep, :fair)
    expect becomes_true(5s, () => counts(tab) == "1 0 0 0")
    expect not tab.is_visible("ann's words")
  })
}

test "README.md's example runs as it's shown" {
  play(() => {
    office = open_tab("/")
    office.click("Sign in or join")
    sign_in_by_form(office, "admin", "a-password")
    office.click("Post a proposal")
    office.type("Title", "Start school later")
    office.type("What the board proposes", "The first bell would ring at 8:45.")
    office.type("Comments close", "2027-04-01T17:00")
    office.click("Post it")

    own = open_tab(office.address(), browser: "private")
    own.click("Write a comment")
    join_by_form(own, "dana")
    own.type("What do you want the board to know?", "Practice would end after dark.")
    own.click("Send my comment")

    office.click("Clerk's desk")
    office.click("Select dana")
    office.click("Write a summary")
    office.type("What they said, in a sentence or two", "Students need more sleep.")
    office.click("Save the summary")

    expect becomes_true(5s, () => own.is_visible("Students need more sleep."))
    own.click("Wrong")
    own.type("What did it miss? (optional)", "I meant sports.")
    own.click("Send my answer")

    for tab in [office, own] {
      tab.click("Public record")
      expect counts(tab) == "0 1 0 0"
      expect tab.texts(css(".disputes :is(h4, figcaption > *, blockquote, .note)")) == [
        "1 resident says they were misheard",
        "dana",
        "Wrong",
        "Practice would end after dark.",
        "What the summary missed: I meant sports.",
      ]
    }
  })
}

test "the longest comment is quoted whole, and as plain text" {
  play(() => {
    (hearing, ann) = (open_hearing(), joined("ann"))
    text: Text = "<b>{"ñ".repeat(4_993)}</b>"
    ann.send(Server.comments.send(hearing.id, text))
    hearing.rate(ann, hearing.summarize(["ann"], "Sleep."), :partly_fair)
    expect open_tab(hearing.record_page()).texts(css("blockquote")) == [text]
  })
}
