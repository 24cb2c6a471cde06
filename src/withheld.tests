// What the public and its author see of a comment that has redactions.
import calls { Edit, Seen }
import test_tabs { BrowserTab, css }
import server/scenarios { TestClient, anonymous, becomes_true, kill, start }
import ./account { joined }
import ./hearing { Hearing, counts, shown }
import ./main { play }
import ./people { invited }
import ./scene {
  Scene, dana_names_a_pupil, dana_objects, marked_words, private_words, withhold_everything,
  withhold_name_and_number,
}
import ./comments
import ./ratings
import ./record

with scenarios, test_tabs

const one_withheld = "1 objection has words withheld"

fn expect_no_name_or_number(tab: BrowserTab) {
  for secret in ["reyes", "555-0142"] {
    expect not tab.received_text().lower_ascii().contains(secret)
  }
}

fn sent_record(hearing: Hearing, reader: TestClient) -> Text {
  reader.post_call(Server.record.get(hearing.id)).body
}

test "the public reads marks in place of a pupil's name and a phone number" {
  play(() => {
    Scene { hearing, dana, bo, .. } = dana_names_a_pupil()
    withhold_name_and_number(hearing)
    for is_restarted in [false, true] {
      if is_restarted {
        kill()
        start([])
      }

      for tab in [hearing.visit(), bo.open_tab(hearing.record_page())] {
        expect shown(tab, "blockquote") == [marked_words]
        expect tab.count(css(".withheld")) == 3
        expect shown(tab, "figcaption strong") == ["Dana Cole"]
        expect shown(tab, "figcaption .badge") == ["Wrong"]
        expect shown(tab, ".note") == ["What the summary missed: Ask Tom's mother"]
        expect tab.has_text(css(".alert"), one_withheld)
        expect counts(tab) == "1 1 0 0"
        expect_no_name_or_number(tab)
        tab.close()
      }

      own = dana.open_tab(hearing.comment_page())
      own.click("Change my comment")
      expect own.value("Your words") == private_words
    }
  })
}

test "an open record follows redactions as they overlap, and is as it was once they're lifted" {
  play(() => {
    hearing = dana_names_a_pupil().hearing
    (tab, at_first) = (hearing.visit(), sent_record(hearing, anonymous()))
    first_screen = tab.screen()
    hearing.withhold("Dana Cole", "Tom", :identifies_pupil)
    expect becomes_true(5s, () => tab.count(css("blockquote .withheld")) == 2)
    expect shown(tab, "blockquote") == [
      "[pupil] Reyes had a seizure on bus 14. Tomorrow it could be [pupil] REYES again. Call 555-0142.",
    ]
    expect shown(tab, ".note") == ["What the summary missed: Ask [pupil]'s mother"]

    hearing.withhold("Dana Cole", "Tom Reyes had", :identifies_pupil)
    hearing.withhold("Dana Cole", "had a seizure", :private_details)
    expect becomes_true(
      5s,
      () => shown(tab, "blockquote")[0].starts_with("[pupil+private] on bus 14."),
    )

    for passage in hearing.passages("Dana Cole") { hearing.lift("Dana Cole", passage) }
    expect becomes_true(5s, () => tab.screen() == first_screen)
    expect sent_record(hearing, anonymous()) == at_first
  })
}

test "three passages that overlap are one mark on both records, with its reasons in order" {
  play(() => {
    hearing = dana_objects().hearing
    hearing.withhold("dana", "sports", :abuse)
    hearing.withhold("dana", "meant sports", :private_details)
    hearing.withhold("dana", "I meant", :identifies_pupil)
    mark = "withheld: identifies a pupil, private details, abuse"
    for tab in [hearing.visit_kept(hearing.keep()), hearing.visit()] {
      expect tab.texts(css(".withheld")) == [mark]
      expect tab.texts(css(".note")) == ["What the summary missed: {mark}."]
    }
  })
}

test "marks last through a rewording, a new answer, a changed comment and a move" {
  play(() => {
    Scene { hearing, dana, sleep, .. } = dana_names_a_pupil()
    withhold_name_and_number(hearing)
    buses = hearing.reword(sleep, "Buses.")
    tab = hearing.visit()
    expect shown(tab, ".earlier-objections blockquote") == [marked_words]
    expect tab.has_text(css(".alert"), one_withheld)

    hearing.rate(dana, buses, :partly_fair, note: "Tom Reyes is eight")
    tab.reload()
    expect shown(tab, ".note") == ["What the summary missed: [pupil] is eight"]

    seat = "Tom Reyes needs a seat."
    _ = dana.send(Server.comments.change(hearing.id, Edit.of(private_words, seat)))
    hearing.move(["Dana Cole"], buses)
    hearing.rate(dana, buses, :wrong)
    tab.reload()
    expect shown(tab, "blockquote") == ["[pupil] needs a seat."]
    expect hearing.passages("Dana Cole") == ["tom reyes", "555-0142"]
    expect_no_name_or_number(tab)

    dana.send(Server.comments.withdraw(hearing.id, Seen.of(seat)))
    dana.send(Server.comments.send(hearing.id, "Tom Reyes is fine."))
    hearing.move(["Dana Cole"], buses)
    hearing.rate(dana, buses, :wrong)
    tab.reload()
    expect shown(tab, "blockquote") == ["Tom Reyes is fine."]
    expect not tab.screen().contains("withheld")
  })
}

test "a redaction leaves no public trace until its comment's author objects" {
  play(() => {
    Scene { hearing, bo, sleep, .. } = dana_names_a_pupil()
    readers = [anonymous(), invited("olga", :board_member).0]
    before = readers.map(reader => sent_record(hearing, reader))
    hearing.withhold("bo", "words", :abuse)
    expect readers.map(reader => sent_record(hearing, reader)) == before

    tab = hearing.visit()
    hearing.rate(bo, sleep, :wrong)
    expect becomes_true(5s, () => shown(tab, "blockquote").has("bo's [abuse]"))
    expect not tab.received_text().contains("bo's words")

    hearing.withhold("Dana Cole", "mother", :abuse)
    expect becomes_true(5s, () => tab.has_text(css(".alert"), "2 objections have words withheld"))
  })
}

test "withholding everything doesn't hide that she objected" {
  play(() => {
    Scene { hearing, dana, .. } = dana_names_a_pupil()
    withhold_everything(hearing)
    tab = hearing.visit()
    expect shown(tab, "h4") == ["1 resident says they were misheard"]
    expect shown(tab, "figcaption strong") == ["[abuse]"]
      and shown(tab, "blockquote") == ["[abuse]"]
    expect shown(tab, ".note") == ["What the summary missed: [abuse]"]
    expect shown(tab, "figcaption .badge") == ["Wrong"]
    expect counts(tab) == "1 1 0 0"
    expect hearing.open_summaries().texts(css(".advice")) == ["Needs splitting"]
    expect not tab.received_text().contains("Dana")

    dana.send(Server.ratings.take_back(hearing.id))
    expect becomes_true(5s, () => not tab.screen().contains("withheld"))
  })
}

test "a comment that reads like a mark isn't drawn as one" {
  play(() => {
    Scene { hearing, sleep, .. } = dana_names_a_pupil()
    withhold_name_and_number(hearing)
    (cy, typed) = (joined("cy"), "withheld: abuse, said Tom Reyes")
    cy.send(Server.comments.send(hearing.id, typed))
    hearing.move(["cy"], sleep)
    hearing.rate(cy, sleep, :wrong)
    tab = hearing.visit()
    expect tab.texts(css("figure:last-of-type blockquote")) == [typed]
    expect tab.count(css("figure:last-of-type blockquote *")) == 0
    expect tab.has_text(css(".alert"), one_withheld)
  })
}

test "a mark has an icon, on the screen and in print" {
  set_time_limit(2m)
  play(() => {
    hearing = dana_names_a_pupil().hearing
    hearing.withhold("Dana Cole", "555-0142", :private_details)
    tab = hearing.visit()
    for is_printing in [false, true] {
      tab.set_printing(is_printing)
      expect tab.is_visible(css(".withheld svg")) and tab.has_text(css(".alert"), one_withheld)
    }
  })
}

// ## Other spellings

fn expect_on_both_records(hearing: Hearing, kept_id: Str, expected: Str) {
  for tab in [hearing.visit(), hearing.visit_kept(kept_id)] {
    expect shown(tab, "blockquote") == [expected]
  }
}

test "a dotted capital I is withheld in either form" {
  passage = each("\u{130}pek", "I\u{307}pek", "ipek")
  play(() => {
    hearing = dana_objects(words: "\u{130}pek fell. I\u{307}pek has epilepsy.").hearing
    (kept_id, desk) = (hearing.keep(), hearing.open_desk())
    desk.click("Withhold words from dana's comment")
    desk.type("Passage", passage)
    expect shown(desk, ".preview blockquote") == ["[pupil] fell. [pupil] has epilepsy."]
    desk.click("Withhold it")
    expect_on_both_records(hearing, kept_id, "[pupil] fell. [pupil] has epilepsy.")
  })
}

test "a passage is withheld with any apostrophe or hyphen" {
  play(() => {
    words = "O'Brien, O’Brien, Oʼbrien, OBrien. Call 555-0142 or 555–0142. Reyesʼs bus."
    hearing = dana_objects(words: words).hearing
    kept_id = hearing.keep()
    hearing.withhold("dana", "O'Brien", :identifies_pupil)
    expect shown(hearing.visit(), "blockquote")
      == ["[pupil], [pupil], [pupil], OBrien. Call 555-0142 or 555–0142. Reyesʼs bus."]
    expect hearing.withhold("dana", "O’Brien", :identifies_pupil) fails e
      and e.message == "That passage is already withheld from this comment."

    hearing.withhold("dana", "555-0142", :private_details)
    hearing.withhold("dana", "Reyes", :identifies_pupil)
    expect_on_both_records(
      hearing,
      kept_id,
      "[pupil], [pupil], [pupil], OBrien. Call [private] or [private]. [pupil]ʼs bus.",
    )
  })
}

// ## Its author

test "an author's page keeps their words as typed, and shows how the public sees them" {
  play(() => {
    Scene { hearing, dana, sleep, .. } = dana_names_a_pupil()
    own = dana.open_tab(hearing.comment_page())
    expect own.count(css(".redacted")) == 0

    withhold_name_and_number(hearing)
    for passage in ["Cole", "mother"] { hearing.withhold("Dana Cole", passage, :abuse) }
    if each(false, true) { _ = hearing.reword(sleep, "Buses.") }
    own.reload()
    expect shown(own, "blockquote") == [private_words.replace("\n", " "), marked_words]
    expect own.is_visible("“Ask Tom's mother”")
    expect shown(own, ".redacted figcaption strong") == ["Dana [abuse]"]
    expect shown(own, ".redacted .note") == ["What the summary missed: Ask Tom's [abuse]"]
    expect own.has_text(css(".redacted"), "This is what the public sees.")
  })
}

test "someone who hasn't objected is shown what the public would see" {
  play(() => {
    Scene { hearing, bo, .. } = dana_names_a_pupil()
    hearing.withhold("bo", "words", :abuse)
    own = bo.open_tab(hearing.comment_page())
    expect shown(own, "blockquote") == ["bo's words", "bo's [abuse]"]
    expect own.has_text(css(".redacted"), "This is what the public would see if you objected.")

    own.click("Change my answer")
    own.click("Wrong")
    own.click("Send my answer")
    expect own.has_text(css(".redacted"), "This is what the public sees.")
  })
}

test "a resident is told before commenting, and before objecting, that words may be withheld" {
  play(() => {
    Scene { hearing, bo, .. } = dana_names_a_pupil()
    warning = "The clerk may withhold passages from the public, though not from the board."
    expect joined("cy").open_tab(hearing.comment_page()).has_text(css("form"), warning)
    own = bo.open_tab(hearing.comment_page())
    own.click("Change my answer")
    own.click(each("Partly fair", "Wrong"))
    expect own.has_text(css("form .alert"), warning)
  })
}

test "a comment with a mark for every character is shown whole" {
  set_time_limit(2m)
  play(() => {
    Scene { hearing, sleep, .. } = dana_names_a_pupil()
    cy = joined("cy")
    cy.send(Server.comments.send(hearing.id, "*".repeat(5_000)))
    hearing.move(["cy"], sleep)
    hearing.rate(cy, sleep, :wrong)
    hearing.withhold("cy", "*", :abuse)
    expect shown(hearing.visit(), "blockquote")[1] == "[abuse]".repeat(5_000)
  })
}
