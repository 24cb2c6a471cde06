// Keeping a record from the page, and what a reader then sees. minutes.tests has the server's side.
import calls { Edit, Seen }
import test_tabs { BrowserTab, css, open_tab }
import server/scenarios { anonymous, becomes_true, kill, start, wait }
import ./account { sign_in_by_form, signed_in }
import ./hearing { counts, open_hearing, shown }
import ./main { play }
import ./people { invited }
import ./proposals { Details, pass_deadline, sample_details }
import ./scene {
  Scene, add_cy_and_ed, dana_names_a_pupil, dana_objects, marked_words, private_words,
  withhold_name_and_number,
}
import ./ratings
import ./summaries
import ./minutes

with scenarios, test_tabs

fn press_keep(office: BrowserTab) {
  office.click("Keep for the minutes")
  office.click("Keep it")
}

fn expect_first_meeting(tab: BrowserTab) {
  expect tab.texts(css("h1")) == ["As it stood on Mar 1, 2027, 9:00 AM"]
  expect tab.is_visible("Start school later")
    and tab.is_visible("The first bell would ring at 8:45.")
  expect counts(tab) == "1 1 1 1"
  expect tab.texts(css(".summary h3")) == ["Sleep.", "Buses."]
  expect tab.texts(css(".supporters")) == ["1 confirmed supporter", "0 confirmed supporters"]
  expect tab.texts(css(".counts")) == ["1 confirmed, 1 disputed", "1 unanswered"]
  expect tab.texts(css("h4")) == ["1 resident says they were misheard"]
  expect tab.texts(css(".summary:first-of-type figcaption strong")) == ["dana"]
  expect tab.texts(css("figcaption .badge")) == ["Wrong"]
  expect tab.texts(css("blockquote")) == ["dana's words"]
  expect tab.texts(css(".note")) == ["What the summary missed: I meant sports."]
  expect tab.count(css("details, .ended, .objected-to, .alert, .history")) == 0
}

test "a visitor reads and prints a kept record, and it's the same after a restart" {
  set_time_limit(2m)
  play(() => {
    hearing = dana_objects().hearing
    add_cy_and_ed(hearing)
    press_keep(hearing.clerk.open_tab(hearing.record_page()))
    tab = hearing.visit()
    tab.click("Mar 1, 2027, 9:00 AM")
    expect_first_meeting(tab)
    tab.set_printing(true)
    expect_first_meeting(tab)
    expect tab.is_visible("As it stood on Mar 1, 2027, 9:00 AM") and not tab.is_visible("Print")
    tab.set_printing(false)

    wait(2h)
    kill()
    start([])
    tab.reload()
    expect_first_meeting(tab)
  })
}

test "a rewording and a new answer change today's record, and not the kept one" {
  play(() => {
    Scene { hearing, sleep, .. } = dana_objects()
    (cy, buses) = add_cy_and_ed(hearing)
    id = hearing.keep()
    _ = hearing.reword(sleep, "Rest.")
    hearing.rate(cy, buses, :fair)
    tab = hearing.visit_kept(id)
    expect_first_meeting(tab)
    expect not tab.received_text().contains("Rest.")

    tab.click("See today's record")
    expect counts(tab) == "1 0 2 1" and tab.texts(css(".summary h3")) == ["Buses.", "Rest."]
    expect tab.texts(css(".summary:last-of-type .earlier-objections blockquote"))
      == ["dana's words"]
  })
}

test "a kept record outlasts a regrouping, a deleted summary and an edit to the proposal" {
  play(() => {
    Scene { hearing, sleep, .. } = dana_objects()
    (_, buses) = add_cy_and_ed(hearing)
    id = hearing.keep()
    hearing.move(["dana", "bo"], buses)
    hearing.clerk.send(Server.summaries.delete(hearing.id, Seen.of(sleep)))
    edited = Details { ..sample_details("Start earlier"), description: "At 7." }
    _ = hearing.clerk.send(Server.proposals.update(hearing.id, Edit.of(sample_details(), edited)))

    tab = hearing.visit_kept(id)
    expect_first_meeting(tab)
    for later in ["Start earlier", "At 7."] { expect not tab.received_text().contains(later) }
    expect counts(hearing.visit()) == "0 0 3 1"
  })
}

test "today's record lists two kept ones, and what came later is only on the second" {
  play(() => {
    hearing = dana_objects().hearing
    (cy, buses) = add_cy_and_ed(hearing)
    expect not hearing.visit().is_visible("Kept for the minutes")
    _ = hearing.keep()
    hearing.rate(cy, buses, :wrong)
    _ = hearing.commenter("flo")
    pass_deadline()
    press_keep(hearing.clerk.open_tab(hearing.record_page()))

    tab = hearing.visit()
    expect tab.texts(css(".kept a")) == ["Mar 1, 2027, 9:00 AM", "Mar 3, 2027, 9:00 AM"]
    tab.click("Mar 1, 2027, 9:00 AM")
    expect_first_meeting(tab)
    expect not tab.screen().contains("cy's")

    tab.click("See today's record")
    tab.click("Mar 3, 2027, 9:00 AM")
    expect tab.texts(css("h1")) == ["As it stood on Mar 3, 2027, 9:00 AM"]
    expect counts(tab) == "1 2 0 2" and tab.texts(css(".summary h3")) == ["Sleep.", "Buses."]
    expect tab.texts(css(".summary:last-of-type .disputes blockquote")) == ["cy's words"]
  })
}

test "only a clerk has the button, which asks first, and an eleventh is refused" {
  play(() => {
    Scene { hearing, dana, .. } = dana_objects()
    add_cy_and_ed(hearing)
    for reader in [dana, invited("olga", :board_member).0, anonymous()] {
      expect not reader.open_tab(hearing.record_page()).is_visible("Keep for the minutes")
    }

    office = hearing.clerk.open_tab(hearing.record_page())
    office.click("Keep for the minutes")
    expect office.has_text(css("dialog"), "This can't be undone.")
    office.click("Cancel")
    expect anonymous().send(Server.minutes.list(hearing.id)).is_empty()

    // A lost reply doesn't use up two.
    office.set_network(:lost_reply(1))
    press_keep(office)
    wait(1m)
    office.set_network(:ok)
    expect office.count(css(".kept a")) == 1

    refusal = "This proposal already has 10 kept records, which is the most that it can have."
    for _ in 1..10 { press_keep(office) }
    expect not office.screen().contains(refusal)
    press_keep(office)
    expect office.screen().contains(refusal) and hearing.visit().count(css(".kept a")) == 10
  })
}

test "a kept record has the earlier wordings and earlier objections of its moment" {
  play(() => {
    Scene { hearing, sleep, .. } = dana_objects()
    add_cy_and_ed(hearing)
    rest = hearing.reword(sleep, "Rest.")
    id = hearing.keep()
    _ = hearing.reword(rest, "Naps.")
    tab = hearing.visit_kept(id)
    expect counts(tab) == "0 0 3 1" and tab.texts(css(".summary h3")) == ["Rest.", "Buses."]
    expect tab.texts(css(".summary:first-of-type .earlier-objections blockquote"))
      == ["dana's words"]
    expect tab.texts(css(".objected-to")) == ["Objected to: “Sleep.”"]
    tab.click("Reworded 1 time, which cleared its ratings")
    expect tab.texts(css("details li p")) == ["“Sleep.”"]
    expect tab.is_visible("Replaced Mar 1, 2027, with 1 confirmed and 1 disputed")
  })
}

test "every reader sees the same kept record, and its only button prints it" {
  play(() => {
    Scene { hearing, dana, .. } = dana_objects()
    (cy, _) = add_cy_and_ed(hearing)
    hearing.withhold("dana", "sports", :abuse)
    id = hearing.keep()
    public = hearing.visit_kept(id)
    expect public.texts(css("button, .button")) == ["Print"]
    for reader in [dana, cy, copy hearing.clerk, invited("olga", :board_member).0] {
      expect reader.open_tab(hearing.kept_page(id)).screen() == public.screen()
    }
  })
}

test "a resident is told of the minutes before objecting, and the clerk that objections can leave them" {
  play(() => {
    Scene { hearing, bo, .. } = dana_objects()
    own = bo.open_tab(hearing.comment_page())
    own.click("Change my answer")
    own.click(each("Partly fair", "Wrong"))
    for part in [
      "may also be kept for the minutes",
      "until you say fair, take it back, or change or withdraw your comment",
      "a different note, or none",
    ] {
      expect own.has_text(css("form .alert"), part)
    }

    office = hearing.clerk.open_tab(hearing.record_page())
    office.click("Keep for the minutes")
    expect office.has_text(css("dialog"), "An objection can still leave it later")
  })
}

test "a record can be kept with no comments, and an address with no kept record says so" {
  play(() => {
    hearing = open_hearing()
    id = hearing.keep()
    tab = hearing.visit_kept(id)
    expect counts(tab) == "0 0 0 0"
      and tab.is_visible("The clerk hasn't written any summaries yet.")
    for address in [hearing.kept_page("made-up"), "/proposals/made-up/kept/{id}"] {
      tab.visit(address)
      expect tab.is_visible("There's no such kept record.")
    }
  })
}

// ## Later answers

const sports = "I meant sports."
const taken_down = "They have since taken down their note."

fn expect_danas_objection(tab: BrowserTab, verdict: Str, notes: [Str]) {
  expect tab.texts(css("figcaption strong")) == ["dana"]
  expect tab.texts(css("figcaption .badge")) == [verdict]
  expect tab.texts(css("blockquote")) == ["dana's words"]
  expect shown(tab, ".note") == notes.map(note => "What the summary missed: {note}")
  expect tab.count(css(".ended")) == 0
}

test "she stays on a kept record with the verdict that she had, and her note if it's the same" {
  play(() => {
    Scene { hearing, dana, sleep, .. } = dana_objects()
    page = hearing.kept_page(hearing.keep())
    hearing.rate(dana, hearing.reword(sleep, "Rest."), :partly_fair, note: sports)
    for is_restarted in [false, true] {
      if is_restarted {
        kill()
        start([])
      }

      (today, kept) = (hearing.visit(), open_tab(page))
      expect counts(today) == "0 1 1 0" and counts(kept) == "1 1 0 0"
      expect_danas_objection(today, "Partly fair", [sports])
      expect_danas_objection(kept, "Wrong", [sports])
      expect kept.texts(css(".summary h3")) == ["Sleep."] and kept.count(css(".disputes")) == 1
      expect not kept.is_visible(taken_down)
      expect not kept.received_text().contains("Rest.")
    }

    hearing.withhold("dana", "sports", :abuse)
    expect_danas_objection(hearing.visit(), "Partly fair", ["I meant [abuse]."])
    expect_danas_objection(open_tab(page), "Wrong", ["I meant [abuse]."])
  })
}

test "a note that she replaces leaves a kept record for good, which says so" {
  second = each("I meant jobs.", "", " ")
  play(() => {
    Scene { hearing, dana, sleep, .. } = dana_objects()
    page = hearing.kept_page(hearing.keep())
    for note in [second, sports] {
      hearing.rate(dana, sleep, :wrong, note: note)
      kept = open_tab(page)
      expect_danas_objection(kept, "Wrong", [])
      expect kept.is_visible(taken_down) and not kept.received_text().contains("I meant")
    }

    expect_danas_objection(hearing.visit(), "Wrong", [sports])
    expect not hearing.visit().is_visible(taken_down)
  })
}

test "her note field starts empty after a rewording, and sending it so takes her note down" {
  play(() => {
    Scene { hearing, dana, sleep, .. } = dana_objects()
    id = hearing.keep()
    _ = hearing.reword(sleep, "Rest.")
    own = dana.open_tab(hearing.comment_page())
    own.click("Wrong")
    expect own.value("What did it miss? (optional)") == ""
    own.click("Send my answer")

    (today, kept) = (hearing.visit(), hearing.visit_kept(id))
    for tab in [copy today, copy kept] { expect_danas_objection(tab, "Wrong", []) }
    expect kept.is_visible(taken_down) and not today.is_visible(taken_down)
  })
}

test "each kept record has the verdict and note of its own moment, until even a space differs" {
  play(() => {
    Scene { hearing, dana, sleep, .. } = dana_objects()
    first = hearing.keep()
    hearing.rate(dana, sleep, :partly_fair, note: "I meant jobs.")
    second = hearing.keep()
    for (note, left_on_second) in [
      ("I meant jobs.", ["I meant jobs."][..]),
      ("I meant  jobs.", []),
    ] {
      hearing.rate(dana, sleep, :wrong, note: note)
      (older, newer) = (hearing.visit_kept(first), hearing.visit_kept(second))
      expect_danas_objection(older, "Wrong", [])
      expect_danas_objection(newer, "Partly fair", left_on_second)
      expect older.is_visible(taken_down)
      expect newer.is_visible(taken_down) == left_on_second.is_empty()
    }
  })
}

test "an earlier objection keeps the words that it was to, until she says fair" {
  play(() => {
    Scene { hearing, dana, sleep, .. } = dana_objects()
    rest = hearing.reword(sleep, "Rest.")
    page = hearing.kept_page(hearing.keep())
    hearing.rate(dana, rest, :wrong, note: sports)
    kept = open_tab(page)
    expect_danas_objection(kept, "Wrong", [sports])
    expect kept.texts(css(".earlier-objections .objected-to")) == ["Objected to: “Sleep.”"]
    expect counts(kept) == "0 0 2 0"

    for is_fair in [true, false] {
      hearing.rate(dana, rest, if is_fair { :fair } else { :wrong }, note: sports)
      ended = open_tab(page, browser: "later")
      expect counts(ended) == "0 0 2 0" and ended.has_text(css(".ended"), "1 objection that was")
      for hers in ["dana", "sports"] { expect not ended.received_text().contains(hers) }
    }
  })
}

test "an open kept record drops an objection that ends, and says that it has" {
  is_earlier = each(false, true)
  play(() => {
    Scene { hearing, dana, sleep, .. } = dana_objects()
    add_cy_and_ed(hearing)
    if is_earlier { _ = hearing.reword(sleep, "Rest.") }
    tab = hearing.visit_kept(hearing.keep())
    before = counts(tab)
    dana.send(Server.ratings.take_back(hearing.id))
    expect becomes_true(5s, () => tab.count(css("figure")) == 0)
    expect counts(tab) == before and not tab.screen().contains("dana")
    expect tab.texts(css(".ended")) == [
      "1 objection that was here is no longer shown. Its author has since answered again, taken it back, or changed or withdrawn their comment.",
    ]
  })
}

test "a kept record says how many objections have ended, and keeps its counts" {
  play(() => {
    Scene { hearing, dana, bo, sleep } = dana_objects()
    hearing.rate(bo, sleep, :partly_fair)
    id = hearing.keep()
    hearing.end_objection(bo, :now_fair)
    hearing.end_objection(dana, :withdrawn)
    kept = hearing.visit_kept(id)
    expect counts(kept) == "0 2 0 0" and kept.count(css("figure")) == 0
    expect kept.texts(css(".ended")) == [
      "2 objections that were here are no longer shown. Each author has since answered again, taken it back, or changed or withdrawn their comment.",
    ]
    expect counts(hearing.visit()) == "1 0 0 0"
  })
}

test "she stays on a kept record while she's disabled, and can leave it once she's enabled" {
  play(() => {
    hearing = dana_objects().hearing
    (id, office) = (hearing.keep(), signed_in("admin").open_tab("/people"))
    for button in ["Disable", "Enable"] {
      office.click("Manage dana@example.com")
      office.click(button)
      expect office.is_visible("Disabled") == (button == "Disable")
      expect_danas_objection(hearing.visit_kept(id), "Wrong", [sports])
    }

    own = open_tab(hearing.comment_page(), browser: "signed out")
    sign_in_by_form(own, "dana", "a-password")
    own.click("Take it back")
    kept = hearing.visit_kept(id)
    expect counts(kept) == "1 1 0 0" and kept.count(css("figure")) == 0
    expect kept.has_text(css(".ended"), "1 objection that was here is no longer shown.")
    expect counts(hearing.visit()) == "1 0 1 0"
  })
}

// ## Redactions

test "a kept record's marks follow the redactions, whichever came first" {
  is_redacted_first = each(false, true)
  play(() => {
    hearing = dana_names_a_pupil().hearing
    if is_redacted_first { withhold_name_and_number(hearing) }
    id = hearing.keep()
    if not is_redacted_first { withhold_name_and_number(hearing) }
    tab = hearing.visit_kept(id)
    expect shown(tab, "blockquote") == [marked_words]
    expect tab.has_text(css(".alert"), "1 objection has words withheld")
    for secret in ["reyes", "555-0142"] {
      expect not tab.received_text().lower_ascii().contains(secret)
    }

    for passage in ["tom reyes", "555-0142"] { hearing.lift("Dana Cole", passage) }
    expect becomes_true(5s, () => shown(tab, "blockquote") == [private_words.replace("\n", " ")])
  })
}

test "a kept record loses its mark, and its notice of one, with the note that had it" {
  play(() => {
    Scene { hearing, dana, sleep, .. } = dana_objects()
    hearing.withhold("dana", "sports", :abuse)
    id = hearing.keep()
    notice = "1 objection has words withheld"
    expect hearing.visit_kept(id).has_text(css(".alert"), notice)

    hearing.rate(dana, sleep, :wrong, note: "Still sports.")
    (today, kept) = (hearing.visit(), hearing.visit_kept(id))
    expect kept.count(css(".withheld, .alert")) == 0
    expect today.has_text(css(".alert"), notice)
    expect_danas_objection(today, "Wrong", ["Still [abuse]."])
  })
}
