// No comment may bury the ones after it. These tests measure the page, so they run in Chromium.
import test_tabs { BrowserTab, css, open_tab }
import server/scenarios { TestClient }
import ./account { joined }
import ./hearing { Hearing, open_hearing }
import ./main { play }
import ./comments

with scenarios, test_tabs

fn repeated(line: Str, count: Size, between: Str) -> Text {
  List.filled(count, Text(line)).join(between)
}

// The residents are named "r0", "r1" and so on, which is the order that they're listed in.
fn send_comments(hearing: Hearing, texts: [Text]) -> List<(Text, TestClient)> {
  var residents = List<(Text, TestClient)>()
  for i, text in texts {
    resident = joined("r{i}")
    resident.send(Server.comments.send(hearing.id, text))
    residents.push(("r{i}", resident))
  }

  residents
}

// How many lines each match takes up, if the first takes one.
fn line_counts(tab: BrowserTab, selector: Str) -> List<Int> {
  boxes = tab.bounding_boxes(css(selector))
  boxes.map(box => (box.height / boxes[0].height).round().to_int() else panic("it has no height"))
}

test "blank lines show as one, and over sixty lines as a paragraph, but are saved as typed" {
  set_time_limit(2m)
  play(() => {
    hearing = open_hearing()
    texts: List<Text> = [
      "One line",
      "a{"\n".repeat(4_998)}b",
      repeated("x", 60, "\n"),
      repeated("x", 61, "\n"),
    ]
    residents = send_comments(hearing, texts)
    sleep = hearing.summarize(residents.map(it => it.0[..]), "Sleep.")
    for (_, resident) in residents { hearing.rate(resident, sleep, :wrong) }

    tab = open_tab(hearing.record_page())
    expect tab.texts(css("blockquote"))[1..]
      == ["a b", repeated("x", 60, " "), repeated("x", 61, " ")]
    lines = line_counts(tab, "blockquote")
    expect lines[1..3] == [3, 60] and lines[3] <= 2  // A paragraph may wrap.

    for i, (_, resident) in residents {
      own = resident.open_tab(hearing.comment_page())
      own.click("Change my comment")
      expect own.value("Your words") == texts[i]
    }
  })
}

test "lines are counted once the marks are in, so that they don't tell how much is withheld" {
  set_time_limit(2m)
  play(() => {
    (hearing, secret) = (open_hearing(), repeated("Tom", 70, "\n"))
    residents = send_comments(hearing, ["Al", "a\n\n\n{secret}\n\n\nb", "a\n\nAl\n\nb"])
    sleep = hearing.summarize(residents.map(it => it.0[..]), "Sleep.")
    for (_, resident) in residents { hearing.rate(resident, sleep, :wrong) }
    for i, passage in ["Al", secret[..], "Al"] { hearing.withhold("r{i}", passage, :abuse) }
    expect line_counts(open_tab(hearing.record_page()), "blockquote") == [1, 5, 5]
  })
}

// Texts that fit in a note too, and how many lines each should take.
fn samples() -> List<(Text, Int)> {
  [
    ("One line", 1),
    ("a\nb\n\nc", 4),
    ("a{"\n".repeat(900)}b\n\n\nc", 5),
    ("a{"\r\n".repeat(400)}b", 3),
    ("a{"\r".repeat(900)}b", 3),
    ("a\n{" \t\u{a0}\u{3000}\u{200b}\n".repeat(150)}b", 3),
    ("{"\n".repeat(900)}a", 2),
    (repeated("i", 30, "\n\n\n"), 59),
    (repeated("i", 31, "\n\n\n"), 1),
  ]
}

// Takes the selector of each kind of text that's on the screen.
fn expect_lines_of_samples(tab: BrowserTab, selectors: [Str]) {
  for selector in selectors {
    expect line_counts(tab, selector) == samples().map(it => it.1)
  }
}

test "comments and notes are kept short wherever the record or the desk shows them" {
  set_time_limit(2m)
  is_earlier = each(false, true)
  play(() => {
    hearing = open_hearing()
    residents = send_comments(hearing, samples().map(it => it.0))
    sleep = hearing.summarize(residents.map(it => it.0[..]), "Sleep.")
    for i, (_, resident) in residents {
      hearing.rate(resident, sleep, :wrong, note: samples()[i].0)
    }

    summary = if is_earlier { hearing.reword(sleep, "Rest.").text } else { sleep.text }
    for page in [hearing.record_page(), hearing.kept_page(hearing.keep())] {
      expect_lines_of_samples(open_tab(page), ["blockquote", ".note"])
    }

    desk = hearing.open_summaries()
    expect_lines_of_samples(desk, ["blockquote", ".note"])
    for button in ["Reword", "Split"] {
      desk.click("{button} {summary}")
      expect_lines_of_samples(desk, ["dialog blockquote", "dialog .note"])
      desk.click("Cancel")
    }

    table = hearing.open_desk()
    expect_lines_of_samples(table, ["blockquote"])
    var previews = List<F64>()
    for (name, _) in residents {
      table.click("Withhold words from {name}'s comment")
      previews.push(table.bounding_box(css(".preview blockquote")).height)
      table.click("Cancel")
    }

    expect previews.map(height => (height / previews[0]).round()) == samples().map(it => F64(it.1))
    for (name, _) in residents { table.click("Select {name}") }
    table.click("Write a summary")
    expect_lines_of_samples(table, [".excerpts p"])
  })
}
