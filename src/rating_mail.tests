import server/scenarios { Checkpoint, checkpoint, kill, last_as_reply, set_peer, start, wait }
import ./account { signed_in }
import ./hearing { mail_counts, open_hearing }
import ./main { play }
import ./people { invited }
import ./comments

with scenarios

test "each resident who hasn't answered gets one email, even across a restart" {
  play(() => {
    hearing = open_hearing()
    (_, bo, _) = (hearing.commenter("ann"), hearing.commenter("bo"), hearing.commenter("cy"))
    wait(1m)
    since = checkpoint()
    corrected = hearing.reword(hearing.summarize(["ann", "bo"], "Slep."), "Sleep.")
    hearing.rate(bo, corrected, :fair)
    kill()
    start([])
    wait(30m)
    expect mail_counts(since, ["ann", "bo", "cy"]) == [1, 0, 0]
    expect last_as_reply(since.outgoing_calls("MAIL ann@example.com"))
      .contains("https://app.example{hearing.comment_page()}")
  })
}

test "a rewording or a move asks again those whose ratings it clears" {
  play(() => {
    hearing = open_hearing()
    (ann, _) = (hearing.commenter("ann"), hearing.commenter("bo"))
    (sleep, buses) = (hearing.summarize(["ann"], "Sleep."), hearing.summarize(["bo"], "Buses."))
    hearing.rate(ann, sleep, :wrong)
    wait(30m)
    since = checkpoint()
    if each(true, false) {
      _ = hearing.reword(sleep, "Rest.")
    } else {
      hearing.move(["ann", "bo"], buses)
    }

    wait(30m)
    expect mail_counts(since, ["ann", "bo"]) == [1, 0]
  })
}

test "the email comes after about ten minutes, and never to a disabled account" {
  play(() => {
    (hearing, (bo, bo_id)) = (open_hearing(), invited("bo"))
    _ = hearing.commenter("ann")
    bo.send(Server.comments.send(hearing.id, "Let them sleep."))
    signed_in("admin").send(Server.people.set_disabled(bo_id, true))
    wait(1m)
    since = checkpoint()
    _ = hearing.summarize(["ann", "bo"], "Sleep.")
    wait(9m)
    expect mail_counts(since, ["ann", "bo"]) == [0, 0]
    wait(2m)
    expect mail_counts(since, ["ann", "bo"]) == [1, 0]
  })
}

test "a rewording asks again even if the relay has yet to confirm the last email" {
  play(() => {
    hearing = open_hearing()
    ann = hearing.commenter("ann")
    sleep = hearing.summarize(["ann"], "Sleep.")
    wait(1m)
    set_peer("smtp", :slow(20s))
    since = checkpoint()
    wait(9m + 5s)
    expect mail_counts(since, ["ann"]) == [1]
    hearing.rate(ann, sleep, :wrong)
    _ = hearing.reword(sleep, "Rest.")
    wait(30m)
    expect mail_counts(since, ["ann"]) == [2]
  })
}

type Change = reworded | moved | split_off

// The pauses end before, during and after the sending of the first email.
test "whenever a clerk changes a resident's summary, one email follows it" {
  set_time_limit(5m)
  (pause, change) = (each(1s, 599s, 605s, 15m), each(Change.all))
  (is_answered, relay_delay) = (each(true, false), each(0s, 20s))
  play(() => {
    hearing = open_hearing()
    (ann, _) = (hearing.commenter("ann"), hearing.commenter("bo"))
    set_peer("smtp", :slow(relay_delay))
    (buses, sleep) = (hearing.summarize(["bo"], "Buses."), hearing.summarize(["ann"], "Sleep."))
    wait(pause)
    if is_answered { hearing.rate(ann, sleep, :wrong) }
    since = checkpoint()
    match change {
      :reworded => _ = hearing.reword(sleep, "Rest.")
      :moved => hearing.move(["ann"], buses)
      :split_off => _ = hearing.summarize(["ann"], "Rest.")
    }

    wait(11m)
    expect mail_counts(since, ["ann"]) == [1]
    wait(30m)
    expect mail_counts(since, ["ann"]) == [1]
  })
}
