// No comment may bury the ones after it. These tests measure the page, so they run in Chromium.
import test_tabs { BrowserTab, css, open_tab }
import server/scenarios { TestClient }
import ./account { joined }
import ./hearing { Hearing, open_hearing }
import ./main { play }
import ./comments

with scenarios, test_tabs

fn repeated(line: Str, count: Size, between: Str) -> Text {
  List.filled(count, Text(line)).join(between)
}

// The residents are named "r0", "r1" and so on, which is the order that they're listed in.
fn send_comments(hearing: Hearing, texts: [Text]) -> List<(Text, TestClient)> {
  var residents = List<(Text, TestClient)>()
  for i, text in texts {
    resident = joined("r{i}")
    resident.send(Server.comments.send(hearing.id, text))
    residents.push(("r{i}", resident))
  }

  residents
}

// How many lines each match takes up, if the first takes one.
fn line_counts(tab: BrowserTab, selector: Str) -> List<Int> {
  boxes = tab.bounding_boxes(css(selector))
  boxes.map(box => (box.height / boxes[0].height).round().to_int() else panic("it has no height"))
}

test "blank lines show as one, and over sixty lines as a paragraph, but are saved as typed" {
  set_time_limit(2m)
  play(() => {
    hearing = open_hearing()
    texts: List<Text> = [
      "One line",
      "a{"\n".repeat(4_998)}b",
      repeated("x", 60, "\n"),
      repeated("x", 61, "\n"),
    ]
    residents = send_comments(hearing, texts)
    sleep = hearing.summarize(residents.map(it => it.0[..]), "Sleep.")
    for (_, resident) in residents { hearing.rate(resident, sleep, :wrong) }

    tab = open_tab(hearing.record_page())
    expect tab.texts(css("blockquote"))[1..]
      == ["a b", repeated("x", 60, " "), repeated("x", 61, " ")]
    lines = line_counts(tab, "blockquote")
    expect lines[1..3] == [3, 60] and lines[3] <= 2  // A paragraph may wrap.

    for i, (_, resident) in residents {
      own = resident.open_tab(hearing.comment_page())
      own.click("Change my comment")
      expect own.value("Your words") == texts[i]
    }
  })
}
