// No dialog may lose what's typed in it to a slip. A click outside one does just what Escape does.
import test_tabs
import server/scenarios
import ./account { signed_in }
import ./hearing { open_hearing }
import ./main { play }

with scenarios, test_tabs

table Writing  | field: Str {
  new_proposal | "What the board proposes"
  proposal     | "What the board proposes"
  new_summary  | "What they said, in a sentence or two"
  rewording    | "New wording"
  split        | "Their new summary"
  redaction    | "Passage"
  invitation   | "Their name"
}

fn open_dialog(writing: Writing) -> test_tabs.BrowserTab {
  hearing = open_hearing()
  for name in ["ann", "bo"] { _ = hearing.commenter(name) }
  _ = hearing.summarize(["ann", "bo"], "Sleep.")
  tab = signed_in("admin").open_tab("{hearing.record_page()}/desk")
  presses: List<Str> = match writing {
    :new_proposal => ["All proposals", "Post a proposal"]
    :proposal => ["Manage the proposal", "Edit the proposal"]
    :new_summary => ["Select ann", "Write a summary"]
    :rewording => ["Summaries", "Reword Sleep."]
    :split => ["Summaries", "Split Sleep."]
    :redaction => ["Withhold words from ann's comment"]
    :invitation => ["Account", "People", "Invite someone"]
  }

  for label in presses { tab.click(label) }
  tab
}

test "Escape asks before it discards what has been typed" {
  writing = each(Writing.all)
  play(() => {
    tab = open_dialog(writing)
    tab.type(writing.field, "An hour's work.")
    tab.press("escape")
    tab.click("Keep writing")
    expect tab.value(writing.field) == "An hour's work."
    tab.press("escape")
    tab.click("Discard it")
    expect not tab.is_visible(writing.field)
  })
}

test "Escape just closes a dialog in which nothing has been typed" {
  writing = each(Writing.all)
  play(() => {
    tab = open_dialog(writing)
    expect tab.is_visible(writing.field)
    tab.press("escape")
    expect not tab.is_visible(writing.field) and not tab.is_visible("Keep writing")
  })
}
