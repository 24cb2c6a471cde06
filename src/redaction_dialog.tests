// The desk's controls for redactions.
import calls { Edit, Seen }
import test_tabs { css }
import server/scenarios { becomes_true }
import ./hearing { shown }
import ./main { play }
import ./scene { Scene, dana_names_a_pupil, marked_words, private_words, withhold_name_and_number }
import ./comments

with scenarios, test_tabs

const redact_danas = "Withhold words from Dana Cole's comment"

const in_full =
  "Tom Reyes had a seizure on bus 14. Tomorrow it could be TOM REYES again. Call 555-0142."

test "a clerk sees the result, saves it, and lifts it again, on either tab of the desk" {
  play(() => {
    hearing = dana_names_a_pupil().hearing
    hearing.withhold("Dana Cole", "tom reyes", :identifies_pupil)
    desk = if each(true, false) { hearing.open_desk() } else { hearing.open_summaries() }
    desk.click(redact_danas)
    desk.type("Passage", "555-0142")
    desk.type("Reason", "private_details")
    expect desk.is_visible("What the public will see")
    expect shown(desk, ".typed blockquote") == [in_full]
    expect shown(desk, ".preview blockquote") == [marked_words]
    expect hearing.passages("Dana Cole") == ["tom reyes"]

    desk.click("Withhold it")
    expect shown(hearing.visit(), "blockquote") == [marked_words]
    expect shown(desk, "blockquote").has(in_full) and desk.count(css(".withheld")) == 0
    expect desk.texts(css(".redactions q")) == ["tom reyes", "555-0142"]
    expect desk.texts(css(".redactions p")) == [
      "Withheld by clerk, Mar 1, 2027, 9:00 AM: identifies a pupil",
      "Withheld by clerk, Mar 1, 2027, 9:00 AM: private details",
    ]

    desk.click("Lift tom reyes")
    expect hearing.passages("Dana Cole").size == 2
    desk.click("Lift it")
    expect hearing.passages("Dana Cole") == ["555-0142"]
      and desk.texts(css(".redactions q")) == ["555-0142"]
  })
}

test "the preview covers the name and the note, of an earlier objection too" {
  play(() => {
    Scene { hearing, sleep, .. } = dana_names_a_pupil()
    _ = hearing.reword(sleep, "Buses.")
    hearing.withhold("Dana Cole", "Cole", :private_details)
    desk = hearing.open_summaries()
    desk.click(redact_danas)
    desk.type("Passage", "tom")
    expect shown(desk, ".preview figcaption strong") == ["Dana [private]"]
    expect shown(desk, ".preview .note") == ["What the summary missed: Ask [pupil]'s mother"]
  })
}

test "a comment that isn't public can be redacted, and a refusal says why and keeps the typing" {
  play(() => {
    hearing = dana_names_a_pupil().hearing
    desk = hearing.open_summaries()
    desk.click("Read the confirmed and unanswered comments (1)")
    desk.click("Withhold words from bo's comment")
    expect desk.is_visible("What the public would see, if they objected")
    for (passage, why) in [("word", "Only whole words match."), (" ", "Enter the passage")] {
      desk.type("Passage", passage)
      desk.click("Withhold it")
      expect desk.has_text(css("dialog"), why) and desk.value("Passage") == passage
    }

    desk.type("Passage", "words")
    desk.click("Withhold it")
    expect hearing.passages("bo") == ["words"]
  })
}

test "the dialog follows a comment that's changed or withdrawn while it's open" {
  play(() => {
    Scene { hearing, dana, .. } = dana_names_a_pupil()
    withhold_name_and_number(hearing)
    desk = hearing.open_summaries()
    desk.click(redact_danas)
    desk.type("Passage", "seizure")
    _ = dana.send(Server.comments.change(hearing.id, Edit.of(private_words, "Tom Reyes is ill")))
    expect becomes_true(5s, () => shown(desk, ".preview blockquote") == ["[pupil] is ill"])
    desk.click("Withhold it")
    expect desk.has_text(css("dialog"), "That isn't in this comment")

    dana.send(Server.comments.withdraw(hearing.id, Seen.of("Tom Reyes is ill")))
    expect becomes_true(5s, () => desk.is_visible("That comment has been withdrawn."))
    desk.click("Close")
    expect desk.count(css("dialog")) == 0
  })
}

test "a lost reply doesn't make a saved redaction look refused" {
  play(() => {
    hearing = dana_names_a_pupil().hearing
    desk = hearing.open_desk()
    desk.click(redact_danas)
    desk.type("Passage", "Tom")
    desk.set_network(:lost_reply(1))
    desk.click("Withhold it")
    expect becomes_true(20s, () => desk.is_visible("That passage is withheld."))
    expect hearing.passages("Dana Cole") == ["Tom"]
  })
}
