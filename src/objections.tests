// An objection stays on the record until its author ends it.
import calls { Seen }
import test_tabs { BrowserTab, css }
import server/scenarios
import ./account { joined, signed_in }
import ./hearing { Hearing, counts, open_hearing }
import ./main { play }
import ./proposals { pass_deadline }
import ./scene { Scene, dana_objects }
import ./comments
import ./people
import ./ratings
import ./summaries

with scenarios, test_tabs

const one_earlier = "1 resident objected to an earlier summary and hasn't answered since"

fn expect_only_danas_earlier_objection(tab: BrowserTab) {
  expect tab.is_visible(one_earlier) and not tab.screen().contains("misheard")
  expect tab.texts(css(".objected-to")) == ["Objected to: “Sleep.”"]
  expect tab.texts(css("blockquote")) == ["dana's words"]
  expect tab.texts(css("figcaption strong")) == ["dana"]
  expect tab.texts(css("figcaption .badge")) == ["Wrong"]
  expect tab.texts(css(".note")) == ["What the summary missed: I meant sports."]
}

test "an objection outlasts a move, and the deletion of the summary that it was to" {
  play(() => {
    Scene { hearing, sleep, .. } = dana_objects()
    _ = hearing.summarize(["dana", "bo"], "Sleep.")
    hearing.clerk.send(Server.summaries.delete(hearing.id, Seen.of(sleep)))
    tab = hearing.visit()
    expect counts(tab) == "0 0 2 0"
    expect tab.texts(css(".summary h3")) == ["Sleep."]
    expect_only_danas_earlier_objection(tab)
    for secret in ["bo's words", `"bo"`] { expect not tab.received_text().contains(secret) }

    tab.set_printing(true)
    expect_only_danas_earlier_objection(tab)
  })
}

test "an objection outlasts its author being disabled, and two rewordings" {
  play(() => {
    (Scene { hearing, sleep, .. }, admin) = (dana_objects(), signed_in("admin"))
    admin.send(Server.people.set_disabled(hearing.author_id("dana"), true))
    as_admin = Hearing { ..hearing, clerk: admin }
    _ = as_admin.reword(as_admin.reword(sleep, "Sleep!"), "More sleep.")
    tab = hearing.visit()
    expect counts(tab) == "0 0 2 0"
    expect_only_danas_earlier_objection(tab)

    desk = hearing.open_summaries()
    expect desk.texts(css(".advice")) == ["Waiting for answers"]
    expect_only_danas_earlier_objection(desk)
  })
}

test "an admin can't rename or remove an objector, by way of an invitation" {
  play(() => {
    (Scene { hearing, sleep, .. }, admin) = (dana_objects(), signed_in("admin"))
    dana_id = hearing.author_id("dana")
    _ = hearing.reword(sleep, "Buses.")
    admin.send(Server.people.set_role(dana_id, :board_member))
    admin.send(Server.people.set_disabled(dana_id, each(true, false)))
    expect admin.send(Server.people.invite("Nobody", "dana@example.com", :resident)) fails _
    expect admin.send(Server.people.withdraw(dana_id)) fails _
    expect_only_danas_earlier_objection(hearing.visit())
  })
}

test "an objection follows its comment, and is a dispute again once that's moved back" {
  play(() => {
    Scene { hearing, sleep, .. } = dana_objects()
    _ = hearing.summarize(["dana"], "Buses.")
    tab = hearing.visit()
    expect tab.texts(css(".summary h3")) == ["Sleep.", "Buses."]
    expect tab.texts(css(".counts")) == ["1 confirmed", "1 unanswered"]
    expect tab.texts(css(".summary:last-of-type h4")) == [one_earlier]
    expect_only_danas_earlier_objection(tab)

    hearing.move(["dana"], sleep)
    tab.reload()
    expect tab.texts(css(".counts"))[0] == "1 confirmed, 1 disputed"
    expect tab.texts(css("h4")) == ["1 resident says they were misheard"]
    expect tab.texts(css("blockquote")) == ["dana's words"] and tab.count(css(".objected-to")) == 0
  })
}

test "earlier objections come after the disputes" {
  play(() => {
    Scene { hearing, sleep, .. } = dana_objects()
    (cy, buses) = (hearing.commenter("cy"), hearing.reword(sleep, "Buses."))
    hearing.move(["cy"], buses)
    hearing.rate(cy, buses, :partly_fair)
    tab = hearing.visit()
    expect tab.texts(css("h4")) == ["1 resident says they were misheard", one_earlier]
    expect tab.texts(css("blockquote")) == ["cy's words", "dana's words"]
  })
}

test "the desk quotes an earlier objection once, and in the dialogs that mend its summary" {
  play(() => {
    Scene { hearing, sleep, .. } = dana_objects()
    _ = hearing.reword(sleep, "Buses.")
    desk = hearing.open_summaries()
    desk.click("Read the other confirmed and unanswered comments (1)")
    expect desk.texts(css("blockquote")) == ["dana's words", "bo's words"]
    desk.click(each("Reword Buses.", "Split Buses."))
    expect desk.texts(css("dialog figcaption .badge")) == ["Wrong", "No answer"]
    expect desk.texts(css("dialog .objected-to")) == ["Objected to: “Sleep.”"]
  })
}

// ## Its author

const still_public = "Your earlier objection is still public"

fn expect_nothing_of_danas(tab: BrowserTab) {
  for secret in [`"dana"`, "dana's", "meant sports"] {
    expect not tab.received_text().contains(secret)
  }
}

test "a resident is told how long an objection stays public before they send it" {
  play(() => {
    hearing = open_hearing()
    dana = hearing.commenter("dana")
    _ = hearing.summarize(["dana"], "Sleep.")
    tab = dana.open_tab(hearing.comment_page())
    tab.click(each("Partly fair", "Wrong"))
    expect tab.has_text(
      css("form .alert"),
      "stays public until you answer again, take it back, or change or withdraw your comment",
    )
  })
}

test "a resident is told of an earlier objection on the first screen, above the question" {
  set_time_limit(2m)
  play(() => {
    (hearing, dana) = (open_hearing(), joined("dana"))
    dana.send(Server.comments.send(hearing.id, "Let them sleep. ".repeat(300)))
    sleep = hearing.summarize(["dana"], "Sleep.")
    hearing.rate(dana, sleep, :wrong)
    _ = hearing.reword(sleep, "Buses.")
    own = dana.open_tab(hearing.comment_page())
    for (width, height) in [(390, 660), (1280, 660)] {
      own.resize(width, height)
      notice = own.bounding_box(css("strong", text: still_public))
      expect notice.y + notice.height < min(F64(height), own.bounding_box(css("legend")).y)
    }
  })
}

test "a new answer takes the place of an earlier objection" {
  play(() => {
    Scene { hearing, dana, sleep, .. } = dana_objects()
    _ = hearing.reword(sleep, "Buses.")
    own = dana.open_tab(hearing.comment_page())
    expect own.is_visible(still_public) and own.is_visible("Of “Sleep.”, you said: Wrong")
    expect own.is_visible("“I meant sports.”")

    own.click("Partly fair")
    own.click("Send my answer")
    expect not own.is_visible(still_public)
    tab = hearing.visit()
    expect counts(tab) == "0 1 1 0"
    expect tab.texts(css("h4")) == ["1 resident says they were misheard"]
    expect tab.texts(css("blockquote")) == ["dana's words"]
    expect tab.texts(css("figcaption .badge")) == ["Partly fair"]
    expect not tab.received_text().contains("meant sports")

    own.click("Change my answer")
    own.click("Fair")
    own.click("Send my answer")
    tab.reload()
    expect counts(tab) == "1 0 1 0" and tab.count(css("blockquote")) == 0
  })
}

test "an earlier objection can be taken back after comments close" {
  play(() => {
    Scene { hearing, dana, sleep, .. } = dana_objects()
    _ = hearing.reword(sleep, "Buses.")
    pass_deadline()
    own = dana.open_tab(hearing.comment_page())
    own.click("Take it back")
    expect not own.is_visible(still_public)
    tab = hearing.visit()
    expect counts(tab) == "0 0 2 0"
    expect_nothing_of_danas(tab)
  })
}

test "changing a comment ends its earlier objection" {
  play(() => {
    Scene { hearing, dana, sleep, .. } = dana_objects()
    _ = hearing.reword(sleep, "Buses.")
    hearing.end_objection(dana, :comment_changed, changed_to: "dana's other words")
    tab = hearing.visit()
    expect counts(tab) == "0 0 1 1"
    expect_nothing_of_danas(tab)
  })
}

test "a disabled resident can't answer, or take their objection back" {
  play(() => {
    Scene { hearing, dana, sleep, .. } = dana_objects()
    dana_id = hearing.author_id("dana")
    signed_in("admin").send(Server.people.set_disabled(dana_id, true))
    expect hearing.rate(dana, sleep, :fair) fails e and e.kind is :signed_out
    expect dana.send(Server.ratings.take_back(hearing.id)) fails e and e.kind is :signed_out
    expect hearing.standings() == [:confirmed, :disputed]
  })
}
