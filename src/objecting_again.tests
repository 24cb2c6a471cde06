// What a kept record shows of a resident who goes on objecting.
import test_tabs { BrowserTab, css, open_tab }
import server/scenarios { kill, start }
import ./hearing { counts, open_hearing, shown }
import ./main { play }
import ./scene { Scene, dana_objects }

with scenarios, test_tabs

const sports = "I meant sports."
const taken_down = "They have since taken down their note."

fn expect_danas_objection(tab: BrowserTab, verdict: Str, notes: [Str]) {
  expect tab.texts(css("figcaption strong")) == ["dana"]
  expect tab.texts(css("figcaption .badge")) == [verdict]
  expect tab.texts(css("blockquote")) == ["dana's words"]
  expect shown(tab, ".note") == notes.map(note => "What the summary missed: {note}")
  expect tab.count(css(".ended")) == 0
}

test "she stays on a kept record with the verdict that she had, and her note if it's the same" {
  play(() => {
    Scene { hearing, dana, sleep, .. } = dana_objects()
    page = hearing.kept_page(hearing.keep())
    hearing.rate(dana, hearing.reword(sleep, "Rest."), :partly_fair, note: sports)
    for is_restarted in [false, true] {
      if is_restarted {
        kill()
        start([])
      }

      (today, kept) = (hearing.visit(), open_tab(page))
      expect counts(today) == "0 1 1 0" and counts(kept) == "1 1 0 0"
      expect_danas_objection(today, "Partly fair", [sports])
      expect_danas_objection(kept, "Wrong", [sports])
      expect kept.texts(css(".summary h3")) == ["Sleep."] and kept.count(css(".disputes")) == 1
      expect not kept.is_visible(taken_down)
      expect not kept.received_text().contains("Rest.")
    }

    hearing.withhold("dana", "sports", :abuse)
    expect_danas_objection(hearing.visit(), "Partly fair", ["I meant [abuse]."])
    expect_danas_objection(open_tab(page), "Wrong", ["I meant [abuse]."])
  })
}

test "a note that she replaces leaves a kept record for good, which says so" {
  second = each("I meant jobs.", "", " ")
  play(() => {
    Scene { hearing, dana, sleep, .. } = dana_objects()
    page = hearing.kept_page(hearing.keep())
    for note in [second, sports] {
      hearing.rate(dana, sleep, :wrong, note: note)
      kept = open_tab(page)
      expect_danas_objection(kept, "Wrong", [])
      expect kept.is_visible(taken_down) and not kept.received_text().contains("I meant")
    }

    expect_danas_objection(hearing.visit(), "Wrong", [sports])
    expect not hearing.visit().is_visible(taken_down)
  })
}

test "a note that she adds later leaves a kept record as it was, even once it has a mark" {
  play(() => {
    Scene { hearing, dana, sleep, .. } = dana_objects(note: "")
    id = hearing.keep()
    before = hearing.kept(id)
    hearing.rate(dana, sleep, :wrong, note: sports)
    hearing.withhold("dana", "sports", :abuse)
    expect hearing.kept(id) == before
    hearing.rate(dana, sleep, :partly_fair)
    expect hearing.kept(id) == before
  })
}

test "an earlier objection keeps the words that it was to, until she says fair" {
  play(() => {
    Scene { hearing, dana, sleep, .. } = dana_objects()
    rest = hearing.reword(sleep, "Rest.")
    page = hearing.kept_page(hearing.keep())
    hearing.rate(dana, rest, :wrong, note: sports)
    kept = open_tab(page)
    expect_danas_objection(kept, "Wrong", [sports])
    expect kept.texts(css(".earlier-objections .objected-to")) == ["Objected to: “Sleep.”"]
    expect counts(kept) == "0 0 2 0"

    for is_fair in [true, false] {
      hearing.rate(dana, rest, if is_fair { :fair } else { :wrong }, note: sports)
      ended = open_tab(page, browser: "later")
      expect counts(ended) == "0 0 2 0" and ended.has_text(css(".ended"), "1 objection that was")
      for hers in ["dana", "sports"] { expect not ended.received_text().contains(hers) }
    }
  })
}

test "she's told of the minutes before objecting, and the clerk that objections can leave them" {
  play(() => {
    Scene { hearing, bo, .. } = dana_objects()
    own = bo.open_tab(hearing.comment_page())
    own.click("Change my answer")
    own.click(each("Partly fair", "Wrong"))
    for part in [
      "may also be kept for the minutes",
      "until you say fair, take it back, or change or withdraw your comment",
      "a different note, or none",
    ] {
      expect own.has_text(css("form .alert"), part)
    }

    office = hearing.clerk.open_tab(hearing.record_page())
    office.click("Keep for the minutes")
    expect office.has_text(css("dialog"), "An objection can still leave it later")
  })
}
