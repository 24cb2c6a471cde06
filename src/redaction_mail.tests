import calls { Edit, Seen }
import server/scenarios { Checkpoint, checkpoint, kill, last_as_reply, start, wait }
import ./account { signed_in }
import ./hearing { Ending, mail_counts }
import ./main { play }
import ./scene {
  Scene, dana_names_a_pupil, private_words, withhold_everything, withhold_name_and_number,
}
import ./comments
import ./people
import ./ratings

with scenarios

// The requests to rate are out of the way by the time that this returns.
fn quiet_scene() -> (Scene, Checkpoint) {
  scene = dana_names_a_pupil()
  wait(30m)
  (scene, checkpoint())
}

test "an objector gets one email, which links to their page and quotes nothing of theirs" {
  play(() => {
    (Scene { hearing, .. }, since) = quiet_scene()
    withhold_everything(hearing)
    wait(10m + 30s)
    expect mail_counts(since, ["dana"]) == [1]
    sent = last_as_reply(since.outgoing_calls("MAIL dana@example.com"))
    expect sent.contains("https://app.example{hearing.comment_page()}")
    for secret in ["Tom", "seizure", "555-0142", "mother", "Dana", "Cole"] {
      expect not sent.contains(secret)
    }

    wait(1h)
    expect mail_counts(since, ["dana", "bo"]) == [1, 0]
  })
}

test "the ten minutes run from the last redaction that's added, even across a restart" {
  play(() => {
    (Scene { hearing, .. }, since) = quiet_scene()
    withhold_name_and_number(hearing)
    wait(8m)
    hearing.withhold("Dana Cole", "seizure", :private_details)
    wait(5m)
    hearing.lift("Dana Cole", "seizure")
    expect hearing.withhold("Dana Cole", "Zed", :abuse) fails _
    kill()
    start([])
    wait(4m)
    expect mail_counts(since, ["dana"]) == [0]
    wait(2m)
    expect mail_counts(since, ["dana"]) == [1]

    hearing.withhold("Dana Cole", "bus", :private_details)
    wait(1h)
    expect mail_counts(since, ["dana"]) == [2]
  })
}

// Three passages of Dana's note are withheld, and the change comes just before her email is due.
fn expect_no_notice_after(change: fn(Scene)) {
  play(() => {
    (scene, since) = quiet_scene()
    for passage in ["Ask Tom", "Tom's mother", "mother"] {
      scene.hearing.withhold("Dana Cole", passage, :identifies_pupil)
    }

    wait(9m)
    change(scene)
    wait(1h)
    expect mail_counts(since, ["dana"]) == [0]
  })
}

test "no email is sent if their objection has ended by then, even if their words still match" {
  ending = each(Ending.all)
  expect_no_notice_after(it => it.hearing.end_objection(it.dana, ending, changed_to: "Ask Tom"))
}

test "no email is sent if their objection has lost its marks by then" {
  is_lifted = each(true, false)
  expect_no_notice_after(scene => {
    Scene { hearing, dana, sleep, .. } = scene
    if is_lifted {
      for passage in hearing.passages("Dana Cole") { hearing.lift("Dana Cole", passage) }
    } else {
      hearing.rate(dana, sleep, :wrong)
    }
  })
}

test "no email follows a redaction that was made with no objection standing" {
  play(() => {
    (Scene { hearing, bo, sleep, .. }, since) = quiet_scene()
    hearing.withhold("bo", "words", :abuse)
    if each(true, false) { hearing.rate(bo, sleep, :wrong) }
    wait(1h)
    expect mail_counts(since, ["bo"]) == [0]
  })
}

test "the author of an earlier objection is told, even if they've been disabled" {
  play(() => {
    Scene { hearing, sleep, .. } = dana_names_a_pupil()
    _ = hearing.reword(sleep, "Buses.")
    dana_id = hearing.author_id("Dana Cole")
    signed_in("admin").send(Server.people.set_disabled(dana_id, each(false, true)))
    wait(30m)
    since = checkpoint()
    withhold_name_and_number(hearing)
    wait(1h)
    expect mail_counts(since, ["dana"]) == [1]
  })
}
