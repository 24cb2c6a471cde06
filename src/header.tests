// Every screen has the site's header once. These tests measure it, so they run in Chromium.
import test_tabs { BrowserTab, css, open_tab }
import server/scenarios { anonymous, wait }
import ./account { sign_in_by_form, signed_in }
import ./hearing { open_hearing }
import ./main { play }

with scenarios, test_tabs

fn expect_one_header(tab: BrowserTab) {
  expect tab.texts(css(".brand")) == ["Did We Hear You Right?"]
  expect tab.count(css("main")) == 1
  (name, header) = (tab.bounding_box(css(".brand")), tab.bounding_box(css(".shell > header")))
  expect header.y == 0 and name.x < header.width / 10
}

test "the sign-in that a request to rate leads to has one header, and leads to her comment" {
  set_time_limit(2m)
  play(() => {
    hearing = open_hearing()
    _ = hearing.commenter("dana")
    _ = hearing.summarize(["dana"], "Sleep.")
    tab = open_tab(hearing.comment_page(), browser: "signed out")
    expect_one_header(tab)
    sign_in_by_form(tab, "dana", "a-password")
    expect tab.address() == hearing.comment_page() and tab.is_visible("dana's words")

    for address in ["{hearing.record_page()}/desk", hearing.kept_page("made-up")] {
      tab.visit(address)
      expect_one_header(tab)
    }
  })
}

// List a new screen here.
test "every address has one header, whoever opens it and whether or not they're refused" {
  set_time_limit(3m)
  reader = each(0..3)
  play(() => {
    hearing = open_hearing()
    tab = [anonymous(), hearing.commenter("dana"), signed_in("admin")][reader].open_tab("/")
    kept_id = hearing.keep()
    var addresses: List<Text> = [
      "/", "/sign-in", "/account", "/people", "/forgot-password", "/reset", "/made-up",
    ]
    for id in [hearing.id[..], "made-up"] {
      addresses += ["", "/my-comment", "/desk", "/kept/{kept_id}", "/made-up"].map(
        it => "/proposals/{id}{it}"
      )
    }

    for address in addresses {
      tab.visit(address)
      expect_one_header(tab)
    }

    tab.set_printing(true)
    for address in [hearing.record_page(), hearing.kept_page(kept_id)] {
      tab.visit(address)
      expect_one_header(tab)
    }
  })
}

test "there's one header when a query fails, even the one that the header needs" {
  set_time_limit(2m)
  failing = each("account/me", "proposals/one", "record/get")
  play(() => {
    (hearing, tab) = (open_hearing(), open_tab("/made-up"))
    tab.set_network(:lost_request(1_000), only: "/_calls/{failing}")
    tab.visit(hearing.record_page())
    wait(1m)
    expect tab.is_visible("See all proposals")
    expect_one_header(tab)
  })
}
