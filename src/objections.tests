// An objection stays on the record until its author ends it.
import calls { Seen }
import test_tabs { BrowserTab, css, open_tab }
import server/scenarios { TestClient }
import ./account { signed_in }
import ./hearing { Hearing, open_hearing }
import ./main { play }
import ./state { Wording }
import ./people
import ./summaries

with scenarios, test_tabs

data Scene { hearing: Hearing, ann: TestClient, sleep: Wording }

// Ann and Bo are under "Sleep.". She has called it wrong, and he has called it fair.
fn ann_objects() -> Scene {
  hearing = open_hearing()
  (ann, bo) = (hearing.commenter("ann"), hearing.commenter("bo"))
  sleep = hearing.summarize(["ann", "bo"], "Sleep.")
  hearing.rate(ann, sleep, :wrong, note: "It's about buses")
  hearing.rate(bo, sleep, :fair)
  Scene { hearing, ann, sleep }
}

fn visit(hearing: Hearing) -> BrowserTab { open_tab(hearing.record_page(), browser: "visitor") }

fn expect_only_anns_objection(tab: BrowserTab) {
  expect tab.texts(css("blockquote")) == ["ann's words"]
  expect tab.texts(css("figcaption strong")) == ["ann"]
  expect tab.texts(css("figcaption .badge")) == ["Wrong"]
  expect tab.texts(css(".note")) == ["What the summary missed: It's about buses"]
}

test "an objection outlasts a move, and the deletion of the summary that it was to" {
  play(() => {
    Scene { hearing, sleep, .. } = ann_objects()
    _ = hearing.summarize(["ann", "bo"], "Sleep.")
    hearing.clerk.send(Server.summaries.delete(hearing.id, Seen.of(sleep)))
    tab = visit(hearing)
    expect tab.texts(css(".figure")) == ["0", "0", "2", "0"]
    expect_only_anns_objection(tab)
  })
}

test "an objection outlasts its author being disabled, and two rewordings" {
  play(() => {
    (Scene { hearing, sleep, .. }, admin) = (ann_objects(), signed_in("admin"))
    admin.send(Server.people.set_disabled(hearing.picks(["ann"]).value[0].author_id, true))
    as_admin = Hearing { ..hearing, clerk: admin }
    _ = as_admin.reword(as_admin.reword(sleep, "Sleep!"), "More sleep.")
    tab = visit(hearing)
    expect tab.texts(css(".figure")) == ["0", "0", "2", "0"]
    expect_only_anns_objection(tab)
  })
}
