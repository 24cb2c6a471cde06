// A passage is withheld however its accents, apostrophes and hyphens were typed.
import test_tabs { open_tab }
import server/scenarios
import ./hearing { Hearing, shown }
import ./main { play }
import ./scene { dana_objects }

with scenarios, test_tabs

fn expect_on_both_records(hearing: Hearing, kept_id: Str, expected: Str) {
  for tab in [hearing.visit(), open_tab(hearing.kept_page(kept_id))] {
    expect shown(tab, "blockquote") == [expected]
  }
}

test "a dotted capital I is withheld in either form" {
  passage = each("\u{130}pek", "I\u{307}pek", "ipek")
  play(() => {
    hearing = dana_objects(words: "\u{130}pek fell. I\u{307}pek has epilepsy.").hearing
    (kept_id, desk) = (hearing.keep(), hearing.open_desk())
    desk.click("Withhold words from dana's comment")
    desk.type("Passage", passage)
    expect shown(desk, ".preview blockquote") == ["[pupil] fell. [pupil] has epilepsy."]
    desk.click("Withhold it")
    expect_on_both_records(hearing, kept_id, "[pupil] fell. [pupil] has epilepsy.")
  })
}

test "a passage is withheld with any apostrophe or hyphen" {
  play(() => {
    words = "O'Brien, O’Brien, Oʼbrien, OBrien. Call 555-0142 or 555–0142. Reyesʼs bus."
    hearing = dana_objects(words: words).hearing
    kept_id = hearing.keep()
    hearing.withhold("dana", "O'Brien", :identifies_pupil)
    expect shown(hearing.visit(), "blockquote")
      == ["[pupil], [pupil], [pupil], OBrien. Call 555-0142 or 555–0142. Reyesʼs bus."]
    expect hearing.withhold("dana", "O’Brien", :identifies_pupil) fails e
      and e.message == "That passage is already withheld from this comment."

    hearing.withhold("dana", "555-0142", :private_details)
    hearing.withhold("dana", "Reyes", :identifies_pupil)
    expect_on_both_records(
      hearing,
      kept_id,
      "[pupil], [pupil], [pupil], OBrien. Call [private] or [private]. [pupil]ʼs bus.",
    )
  })
}
