import calls { Edit, Seen }
import server/scenarios { Checkpoint, checkpoint, kill, last_as_reply, start, wait }
import ./account { signed_in }
import ./hearing { Ending, mail_counts }
import ./main { play }
import ./scene {
  Scene, dana_names_a_pupil, private_words, withhold_everything, withhold_name_and_number,
}
import ./people

with scenarios

// The requests to rate are out of the way by the time that this returns.
fn quiet_scene() -> (Scene, Checkpoint) {
  scene = dana_names_a_pupil()
  wait(30m)
  (scene, checkpoint())
}

test "an objector gets one email, which links to their page and quotes nothing of theirs" {
  play(() => {
    (Scene { hearing, .. }, since) = quiet_scene()
    withhold_everything(hearing)
    wait(10m + 30s)
    expect mail_counts(since, ["dana"]) == [1]
    sent = last_as_reply(since.outgoing_calls("MAIL dana@example.com"))
    expect sent.contains("https://app.example{hearing.comment_page()}")
    for secret in ["Tom", "seizure", "555-0142", "mother", "Dana", "Cole"] {
      expect not sent.contains(secret)
    }

    wait(1h)
    expect mail_counts(since, ["dana", "bo"]) == [1, 0]
  })
}

test "the ten minutes run from the last redaction that's added, even across a restart" {
  play(() => {
    (Scene { hearing, .. }, since) = quiet_scene()
    withhold_name_and_number(hearing)
    wait(8m)
    hearing.withhold("Dana Cole", "seizure", :private_details)
    wait(5m)
    hearing.lift("Dana Cole", "seizure")
    expect hearing.withhold("Dana Cole", "Zed", :abuse) fails _
    kill()
    start([])
    wait(4m)
    expect mail_counts(since, ["dana"]) == [0]
    wait(2m)
    expect mail_counts(since, ["dana"]) == [1]

    hearing.withhold("Dana Cole", "bus", :private_details)
    wait(1h)
    expect mail_counts(since, ["dana"]) == [2]
  })
}

// Three passages of Dana's note are withheld, and the change comes just before her email is due.
fn expect_no_notice_after(change: fn(Scene)) {
  play(() => {
    (scene, since) = quiet_scene()
    for passage in ["Ask Tom", "Tom's mother", "mother"] {
      scene.hearing.withhold("Dana Cole", passage, :identifies_pupil)
    }

    wait(9m)
    change(scene)
    wait(1h)
    expect mail_counts(since, ["dana"]) == [0]
  })
}

test "no email is sent if their objection has ended by then, even if their words still match" {
  ending = each(Ending.all)
  expect_no_notice_after(it => it.hearing.end_objection(it.dana, ending, changed_to: "Ask Tom"))
}

test "no email is sent if their objection has lost its marks by then" {
  is_lifted = each(true, false)
  expect_no_notice_after(scene => {
    Scene { hearing, dana, sleep, .. } = scene
    if is_lifted {
      for passage in hearing.passages("Dana Cole") { hearing.lift("Dana Cole", passage) }
    } else {
      hearing.rate(dana, sleep, :wrong)
    }
  })
}

test "no email follows a redaction that was made with no objection standing" {
  play(() => {
    (Scene { hearing, bo, sleep, .. }, since) = quiet_scene()
    hearing.withhold("bo", "words", :abuse)
    if each(true, false) { hearing.rate(bo, sleep, :wrong) }
    wait(1h)
    expect mail_counts(since, ["bo"]) == [0]
  })
}

test "the author of an earlier objection is told, even if they've been disabled" {
  play(() => {
    Scene { hearing, sleep, .. } = dana_names_a_pupil()
    _ = hearing.reword(sleep, "Buses.")
    dana_id = hearing.author_id("Dana Cole")
    signed_in("admin").send(Server.people.set_disabled(dana_id, each(false, true)))
    wait(30m)
    since = checkpoint()
    withhold_name_and_number(hearing)
    wait(1h)
    expect mail_counts(since, ["dana"]) == [1]
  })
}

// Gives each one's subject, and then its paragraphs.
fn emails_to(name: Str, since: Checkpoint) -> List<List<Text>> {
  since.outgoing_calls("MAIL {name}@example.com").map(
    sent => [sent.header("subject")] + sent.body.lines().filter(it => it != "").map(it => Text(it))
  )
}

test "a request to rate and a notice both outlast a restart, and only the notice a disabling" {
  is_disabled = each(false, true)
  play(() => {
    (Scene { hearing, sleep, .. }, since) = quiet_scene()
    _ = hearing.reword(sleep, "Rest.")
    hearing.withhold("Dana Cole", "mother", :abuse)
    if is_disabled {
      signed_in("admin").send(Server.people.set_disabled(hearing.author_id("Dana Cole"), true))
    }

    wait(5m)
    kill()
    start([])
    wait(4m)
    expect mail_counts(since, ["dana", "bo"]) == [0, 0]

    wait(1h)
    link: Text = "https://app.example{hearing.comment_page()}"
    request: List<Text> = [
      "Did we hear you right?",
      `The clerk has a new summary of your comment on "Start school later". Please tell us whether it's fair:`,
      link,
      "Until you do, your comment counts as unanswered. We never count silence as agreement.",
    ]
    notice: List<Text> = [
      "Some of your words have been withheld",
      `The clerk has withheld some of your words on "Start school later" from the public. You can see which, and why:`,
      link,
      "Your objection is still on the record, and board members can read it in full.",
    ]
    expect emails_to("bo", since) == [request]
    expect emails_to("dana", since).sorted()
      == if is_disabled { [notice][..] } else { [request, notice][..] }
  })
}
