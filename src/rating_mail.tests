import server/scenarios { Checkpoint, checkpoint, kill, last_as_reply, start, wait }
import ./hearing { open_hearing }
import ./main { play }

with scenarios

fn mail_counts(since: Checkpoint, names: [Str]) -> List<Int> {
  names.map(name => Int(since.outgoing_calls("MAIL {name}@example.com").size))
}

test "each resident who hasn't answered gets one email, even across a restart" {
  play(() => {
    hearing = open_hearing()
    (_, bo, _) = (hearing.commenter("ann"), hearing.commenter("bo"), hearing.commenter("cy"))
    wait(1m)
    since = checkpoint()
    corrected = hearing.reword(hearing.summarize(["ann", "bo"], "Slep."), "Sleep.")
    hearing.rate(bo, corrected, :fair)
    kill()
    start([])
    wait(30m)
    expect mail_counts(since, ["ann", "bo", "cy"]) == [1, 0, 0]
    expect last_as_reply(since.outgoing_calls("MAIL ann@example.com"))
      .contains("https://app.example{hearing.comment_page()}")
  })
}

test "a rewording or a move asks again those whose ratings it clears" {
  play(() => {
    hearing = open_hearing()
    (ann, _) = (hearing.commenter("ann"), hearing.commenter("bo"))
    (sleep, buses) = (hearing.summarize(["ann"], "Sleep."), hearing.summarize(["bo"], "Buses."))
    hearing.rate(ann, sleep, :wrong)
    wait(30m)
    since = checkpoint()
    if each(true, false) {
      _ = hearing.reword(sleep, "Rest.")
    } else {
      hearing.move(["ann", "bo"], buses)
    }

    wait(30m)
    expect mail_counts(since, ["ann", "bo"]) == [1, 0]
  })
}
