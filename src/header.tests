// Every screen has the site's header once. These tests measure it, so they run in Chromium.
import test_tabs { BrowserTab, css, open_tab }
import server/scenarios
import ./account { sign_in_by_form }
import ./hearing { open_hearing }
import ./main { play }

with scenarios, test_tabs

fn expect_one_header(tab: BrowserTab) {
  expect tab.texts(css(".brand")) == ["Did We Hear You Right?"]
  (name, header) = (tab.bounding_box(css(".brand")), tab.bounding_box(css(".shell > header")))
  expect header.y == 0 and name.x < header.width / 10
}

test "the sign-in that a request to rate leads to has one header, and leads to her comment" {
  set_time_limit(2m)
  play(() => {
    hearing = open_hearing()
    _ = hearing.commenter("dana")
    _ = hearing.summarize(["dana"], "Sleep.")
    tab = open_tab(hearing.comment_page(), browser: "signed out")
    expect_one_header(tab)
    sign_in_by_form(tab, "dana", "a-password")
    expect tab.address() == hearing.comment_page() and tab.is_visible("dana's words")

    for address in ["{hearing.record_page()}/desk", hearing.kept_page("made-up")] {
      tab.visit(address)
      expect_one_header(tab)
    }
  })
}
