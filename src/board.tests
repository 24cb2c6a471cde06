import calls
import test_tabs { css }
import server/scenarios { anonymous, becomes_true }
import ./account { signed_in }
import ./hearing { Ending, Hearing, shown }
import ./main { play }
import ./people { invited }
import ./proposals { post_proposal }
import ./scene {
  Scene, dana_names_a_pupil, private_words, withhold_everything, withhold_name_and_number,
}
import ./ratings

with scenarios, test_tabs

fn danas_handle(hearing: Hearing) -> Text {
  copy hearing.record().summaries[0].disputes[0].handle else panic("it has a mark")
}

test "a board member reads a withheld objection in full, and prints only its marks" {
  set_time_limit(2m)
  is_earlier = each(false, true)
  play(() => {
    Scene { hearing, dana, sleep, .. } = dana_names_a_pupil()
    withhold_everything(hearing)
    if is_earlier { _ = hearing.reword(sleep, "Buses.") }
    tab = invited("olga", :board_member).0.open_tab(hearing.record_page())
    expect not tab.received_text().contains("Dana")
    tab.click("Read it in full")
    expect shown(tab, "figcaption strong") == ["[abuse]", "Dana Cole"]
    expect shown(tab, "blockquote") == ["[abuse]", private_words.replace("\n", " ")]
    expect shown(tab, ".in-full .note") == ["What the summary missed: Ask Tom's mother"]

    tab.set_printing(true)
    expect shown(tab, "figcaption strong") == ["[abuse]"]
      and shown(tab, "blockquote") == ["[abuse]"]
    for secret in ["Dana", "Tom", "full words"] { expect not tab.screen().contains(secret) }

    tab.set_printing(false)
    dana.send(Server.ratings.take_back(hearing.id))
    expect becomes_true(5s, () => tab.count(css("figure")) == 0)
    expect not tab.screen().contains("withheld")
  })
}

test "each objection opens its own words, even when two look the same" {
  play(() => {
    Scene { hearing, dana, bo, sleep } = dana_names_a_pupil()
    hearing.rate(bo, sleep, :wrong, note: "bo")
    withhold_everything(hearing)
    for passage in ["bo", "bo's words"] { hearing.withhold("bo", passage, :abuse) }
    tab = invited("olga", :board_member).0.open_tab(hearing.record_page())
    (hers, his) =
      (css(".disputes > div:first-of-type > button"), css(".disputes > div:last-of-type > button"))
    for button in [hers, his] { tab.click(button) }
    expect shown(tab, ".in-full figcaption strong") == ["Dana Cole", "bo"]
    tab.click(his)

    // His moves up into her place, and stays closed.
    dana.send(Server.ratings.take_back(hearing.id))
    expect becomes_true(5s, () => shown(tab, "figcaption strong") == ["[abuse]"])
  })
}

fn expect_handle_to_close(close: fn(Scene)) {
  play(() => {
    scene = dana_names_a_pupil()
    hearing = scene.hearing
    hearing.withhold("Dana Cole", "Cole", :abuse)
    (olga, handle) = (invited("olga", :board_member).0, danas_handle(hearing))
    expect olga.send(Server.board.in_full(hearing.id, handle))
      == Words { author: "Dana Cole", text: private_words, note: "Ask Tom's mother" }
    expect olga.send(Server.board.in_full(post_proposal(hearing.clerk, "Other"), handle)) is none

    close(scene)
    expect olga.send(Server.board.in_full(hearing.id, handle)) is none
  })
}

test "a handle opens nothing once its objection has ended" {
  ending = each(Ending.all)
  expect_handle_to_close(scene => scene.hearing.end_objection(scene.dana, ending))
}

test "a handle opens nothing once its objection has lost its marks" {
  expect_handle_to_close(scene => scene.hearing.lift("Dana Cole", "Cole"))
}

test "nobody but a board member is offered the full words, or can ask for them" {
  play(() => {
    Scene { hearing, bo, .. } = dana_names_a_pupil()
    (olga, olga_id) = invited("olga", :board_member)
    expect not olga.open_tab(hearing.record_page()).is_visible("Read it in full")

    withhold_name_and_number(hearing)
    signed_in("admin").send(Server.people.set_role(olga_id, :resident))
    for user in [bo, olga, anonymous()] {
      expect user.send(Server.board.in_full(hearing.id, danas_handle(hearing))) fails e
        and e.kind is :forbidden | :signed_out
      expect not user.open_tab(hearing.record_page()).is_visible("Read it in full")
    }
  })
}
