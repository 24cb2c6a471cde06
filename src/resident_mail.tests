import server/scenarios { Checkpoint, checkpoint, kill, last_as_reply, set_peer, start, wait }
import ./account { signed_in }
import ./hearing { Ending, mail_counts, open_hearing }
import ./main { play }
import ./people { invited }
import ./scene { Scene, dana_names_a_pupil, withhold_everything, withhold_name_and_number }
import ./comments

with scenarios

// ## Requests to rate

test "each resident who hasn't answered gets one email, even across a restart" {
  play(() => {
    hearing = open_hearing()
    (_, bo, _) = (hearing.commenter("ann"), hearing.commenter("bo"), hearing.commenter("cy"))
    wait(1m)
    since = checkpoint()
    corrected = hearing.reword(hearing.summarize(["ann", "bo"], "Slep."), "Sleep.")
    hearing.rate(bo, corrected, :fair)
    kill()
    start([])
    wait(30m)
    expect mail_counts(since, ["ann", "bo", "cy"]) == [1, 0, 0]
    expect last_as_reply(since.outgoing_calls("MAIL ann@example.com"))
      .contains("https://app.example{hearing.comment_page()}")
  })
}

test "a rewording or a move asks again those whose ratings it clears" {
  play(() => {
    hearing = open_hearing()
    (ann, _) = (hearing.commenter("ann"), hearing.commenter("bo"))
    (sleep, buses) = (hearing.summarize(["ann"], "Sleep."), hearing.summarize(["bo"], "Buses."))
    hearing.rate(ann, sleep, :wrong)
    wait(30m)
    since = checkpoint()
    if each(true, false) {
      _ = hearing.reword(sleep, "Rest.")
    } else {
      hearing.move(["ann", "bo"], buses)
    }

    wait(30m)
    expect mail_counts(since, ["ann", "bo"]) == [1, 0]
  })
}

test "the email comes after about ten minutes, and never to a disabled account" {
  play(() => {
    (hearing, (bo, bo_id)) = (open_hearing(), invited("bo"))
    _ = hearing.commenter("ann")
    bo.send(Server.comments.send(hearing.id, "Let them sleep."))
    signed_in("admin").send(Server.people.set_disabled(bo_id, true))
    wait(1m)
    since = checkpoint()
    _ = hearing.summarize(["ann", "bo"], "Sleep.")
    wait(9m)
    expect mail_counts(since, ["ann", "bo"]) == [0, 0]
    wait(2m)
    expect mail_counts(since, ["ann", "bo"]) == [1, 0]
  })
}

test "a rewording asks again even if the relay has yet to confirm the last email" {
  play(() => {
    hearing = open_hearing()
    ann = hearing.commenter("ann")
    sleep = hearing.summarize(["ann"], "Sleep.")
    wait(1m)
    set_peer("smtp", :slow(20s))
    since = checkpoint()
    wait(9m + 5s)
    expect mail_counts(since, ["ann"]) == [1]
    hearing.rate(ann, sleep, :wrong)
    _ = hearing.reword(sleep, "Rest.")
    wait(30m)
    expect mail_counts(since, ["ann"]) == [2]
  })
}

type Change = reworded | moved | split_off

// The pauses end before, during and after the sending of the first email.
test "whenever a clerk changes a resident's summary, one email follows it" {
  set_time_limit(5m)
  (pause, change) = (each(1s, 599s, 605s, 15m), each(Change.all))
  (is_answered, relay_delay) = (each(true, false), each(0s, 20s))
  play(() => {
    hearing = open_hearing()
    (ann, _) = (hearing.commenter("ann"), hearing.commenter("bo"))
    set_peer("smtp", :slow(relay_delay))
    (buses, sleep) = (hearing.summarize(["bo"], "Buses."), hearing.summarize(["ann"], "Sleep."))
    wait(pause)
    if is_answered { hearing.rate(ann, sleep, :wrong) }
    since = checkpoint()
    match change {
      :reworded => _ = hearing.reword(sleep, "Rest.")
      :moved => hearing.move(["ann"], buses)
      :split_off => _ = hearing.summarize(["ann"], "Rest.")
    }

    wait(11m)
    expect mail_counts(since, ["ann"]) == [1]
    wait(30m)
    expect mail_counts(since, ["ann"]) == [1]
  })
}

// ## Notices of a redaction

// The requests to rate are out of the way by the time that this returns.
fn quiet_scene() -> (Scene, Checkpoint) {
  scene = dana_names_a_pupil()
  wait(30m)
  (scene, checkpoint())
}

test "an objector gets one email, which links to their page and quotes nothing of theirs" {
  play(() => {
    (Scene { hearing, .. }, since) = quiet_scene()
    withhold_everything(hearing)
    wait(10m + 30s)
    expect mail_counts(since, ["dana"]) == [1]
    sent = last_as_reply(since.outgoing_calls("MAIL dana@example.com"))
    expect sent.contains("https://app.example{hearing.comment_page()}")
    for secret in ["Tom", "seizure", "555-0142", "mother", "Dana", "Cole"] {
      expect not sent.contains(secret)
    }

    wait(1h)
    expect mail_counts(since, ["dana", "bo"]) == [1, 0]
  })
}

test "the ten minutes run from the last redaction that's added, even across a restart" {
  play(() => {
    (Scene { hearing, .. }, since) = quiet_scene()
    withhold_name_and_number(hearing)
    wait(8m)
    hearing.withhold("Dana Cole", "seizure", :private_details)
    wait(5m)
    hearing.lift("Dana Cole", "seizure")
    expect hearing.withhold("Dana Cole", "Zed", :abuse) fails _
    kill()
    start([])
    wait(4m)
    expect mail_counts(since, ["dana"]) == [0]
    wait(2m)
    expect mail_counts(since, ["dana"]) == [1]

    hearing.withhold("Dana Cole", "bus", :private_details)
    wait(1h)
    expect mail_counts(since, ["dana"]) == [2]
  })
}

// Three passages of Dana's note are withheld, and the change comes just before her email is due.
fn expect_no_notice_after(change: fn(Scene)) {
  play(() => {
    (scene, since) = quiet_scene()
    for passage in ["Ask Tom", "Tom's mother", "mother"] {
      scene.hearing.withhold("Dana Cole", passage, :identifies_pupil)
    }

    wait(9m)
    change(scene)
    wait(1h)
    expect mail_counts(since, ["dana"]) == [0]
  })
}

test "no email is sent if their objection has ended by then, even if their words still match" {
  ending = each(Ending.all)
  expect_no_notice_after(it => it.hearing.end_objection(it.dana, ending, changed_to: "Ask Tom"))
}

test "no email is sent if their objection has lost its marks by then" {
  is_lifted = each(true, false)
  expect_no_notice_after(scene => {
    Scene { hearing, dana, sleep, .. } = scene
    if is_lifted {
      for passage in hearing.passages("Dana Cole") { hearing.lift("Dana Cole", passage) }
    } else {
      hearing.rate(dana, sleep, :wrong)
    }
  })
}

test "no email follows a redaction that was made with no objection standing" {
  play(() => {
    (Scene { hearing, bo, sleep, .. }, since) = quiet_scene()
    hearing.withhold("bo", "words", :abuse)
    if each(true, false) { hearing.rate(bo, sleep, :wrong) }
    wait(1h)
    expect mail_counts(since, ["bo"]) == [0]
  })
}

test "the author of an earlier objection is told, even if they've been disabled" {
  play(() => {
    Scene { hearing, sleep, .. } = dana_names_a_pupil()
    _ = hearing.reword(sleep, "Buses.")
    dana_id = hearing.author_id("Dana Cole")
    signed_in("admin").send(Server.people.set_disabled(dana_id, each(false, true)))
    wait(30m)
    since = checkpoint()
    withhold_name_and_number(hearing)
    wait(1h)
    expect mail_counts(since, ["dana"]) == [1]
  })
}

// ## Both

// Gives each one's subject, and then its paragraphs.
fn emails_to(name: Str, since: Checkpoint) -> List<List<Text>> {
  since.outgoing_calls("MAIL {name}@example.com").map(
    sent => [sent.header("subject")] + sent.body.lines().filter(it => it != "").map(it => Text(it))
  )
}

test "a request to rate and a notice both outlast a restart, and only the notice a disabling" {
  is_disabled = each(false, true)
  play(() => {
    (Scene { hearing, sleep, .. }, since) = quiet_scene()
    _ = hearing.reword(sleep, "Rest.")
    hearing.withhold("Dana Cole", "mother", :abuse)
    if is_disabled {
      signed_in("admin").send(Server.people.set_disabled(hearing.author_id("Dana Cole"), true))
    }

    wait(5m)
    kill()
    start([])
    wait(4m)
    expect mail_counts(since, ["dana", "bo"]) == [0, 0]

    wait(1h)
    link: Text = "https://app.example{hearing.comment_page()}"
    request: List<Text> = [
      "Did we hear you right?",
      `The clerk has a new summary of your comment on "Start school later". Please tell us whether it's fair:`,
      link,
      "Until you do, your comment counts as unanswered. We never count silence as agreement.",
    ]
    notice: List<Text> = [
      "Some of your words have been withheld",
      `The clerk has withheld some of your words on "Start school later" from the public. You can see which, and why:`,
      link,
      "Your objection is still on the record, and board members can read it in full.",
    ]
    expect emails_to("bo", since) == [request]
    expect emails_to("dana", since).sorted()
      == if is_disabled { [notice][..] } else { [request, notice][..] }
  })
}

test "the emails that an earlier release left waiting are still found and read" {
  expect RatingRequests.name == "rating_requests" and RedactionNotices.name == "redaction_notices"
  expect json.decode<About>(`{"proposal_id":"late","author_id":"dana"}`)
    == About { proposal_id: "late", author_id: "dana" }
}
