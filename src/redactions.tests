// Making and lifting redactions. withheld.tests has what everyone else then sees.
import calls { Edit, Seen }
import tasks
import server/scenarios { anonymous, kill, start, wait }
import ./account { joined, signed_in }
import ./hearing { Hearing, open_hearing }
import ./main { play }
import ./people { invited }
import ./proposals { pass_deadline }
import ./scene { Scene, dana_names_a_pupil, private_words, withhold_name_and_number }
import ./comments

with scenarios

test "the desk keeps the full words, and lists each redaction with who made it and when" {
  play(() => {
    hearing = dana_names_a_pupil().hearing
    before = hearing.desk()
    hearing.withhold("Dana Cole", " tom\n reyes ", :identifies_pupil)
    wait(2h)
    as_admin = Hearing { ..hearing, clerk: signed_in("admin") }
    as_admin.withhold("Dana Cole", "555-0142", :private_details)
    kill()
    start([])

    made = hearing.comment_by("Dana Cole").redactions
    expect made.map(it => (it.withheld.passage, it.withheld.reason, it.clerk))
      == [("tom reyes", :identifies_pupil, "clerk"), ("555-0142", :private_details, "Admin")]
    expect 2h <= made[1].made_at - made[0].made_at < 2h + 1m

    var after = hearing.desk()
    for edit comment in after.comments { comment.redactions.clear() }
    expect after == before

    pass_deadline()
    as_admin.lift("Dana Cole", "tom reyes")
    expect hearing.passages("Dana Cole") == ["555-0142"]
  })
}

test "a passage that's blank, has no match or is already withheld is refused" {
  play(() => {
    hearing = dana_names_a_pupil().hearing
    hearing.withhold("Dana Cole", "Tom Reyes", :identifies_pupil)
    before = hearing.desk()
    for (passage, why) in [
      ("Tomor", "That isn't in this comment"),
      ("Zed", "That isn't in this comment"),
      ("bo's words", "That isn't in this comment"),
      ("", "Enter the passage"),
      (" \n\u{200b}", "Enter the passage"),
      (" tom  REYES ", "That passage is already withheld"),
    ] {
      expect hearing.withhold("Dana Cole", passage, :abuse) fails e and e.message.starts_with(why)
    }

    expect hearing.desk() == before
  })
}

test "a passage may be in just the note or the name, or inside one that's withheld" {
  play(() => {
    hearing = dana_names_a_pupil().hearing
    for passage in ["mother", "cole", "Tom Reyes", "Reyes"] {
      hearing.withhold("Dana Cole", passage, :abuse)
    }

    expect hearing.passages("Dana Cole") == ["mother", "cole", "Tom Reyes", "Reyes"]
    expect hearing.passages("bo").is_empty()
  })
}

test "nobody but a clerk can make or lift a redaction" {
  play(() => {
    Scene { hearing, dana, bo, .. } = dana_names_a_pupil()
    hearing.withhold("Dana Cole", "Tom Reyes", :identifies_pupil)
    (before, hers) = (hearing.desk(), hearing.comment_by("Dana Cole"))
    for user in [dana, bo, invited("olga", :board_member).0, anonymous()] {
      // The refusal is the same for a right guess as for a wrong one.
      for passage in ["seizure", "Zed", "Tom Reyes"] {
        adding = Server.redactions.add(hearing.id, hers.pick.author_id, passage, :abuse)
        expect user.send(adding) fails e and e.kind is :forbidden | :signed_out
      }

      lifting = Server.redactions.lift(hearing.id, hers.pick.author_id, hers.redactions[0].id)
      expect user.send(lifting) fails e and e.kind is :forbidden | :signed_out
    }

    expect hearing.desk() == before
  })
}

// Returns a hearing in which Ann's comment is the numbers 1 to 30, and the first few are withheld.
fn numbers_withheld(count: Int) -> Hearing {
  hearing = open_hearing()
  numbers = List.filled_by(30, i => "{i + 1}").join(" ")
  joined("ann").send(Server.comments.send(hearing.id, numbers))
  for number in 1..=count { hearing.withhold("ann", "{number}", :abuse) }
  hearing
}

test "a twenty-first redaction is refused until one is lifted" {
  play(() => {
    hearing = numbers_withheld(20)
    expect hearing.withhold("ann", "21", :abuse) fails e and e.message.contains("at most 20")
    hearing.lift("ann", "7")
    hearing.withhold("ann", "21", :abuse)
    expect hearing.passages("ann").size == 20
  })
}

test "of two clerks who withhold the same passage, or the twentieth, at once, one is refused" {
  (count, second) = each((0, "29"), (19, "30"))
  play(() => {
    hearing = numbers_withheld(count)
    clerks = [copy hearing.clerk, invited("deputy", :clerk).0]
    ann_id = hearing.author_id("ann")
    replies = simulate(
      only: [],
      () => tasks.map_index(
        2,
        i => clerks[i].post_call(
          Server.redactions.add(hearing.id, ann_id, ["29", second][i], :abuse)
        ),
      ),
    )

    expect replies.count(reply => reply.status() == 200) == 1
    expect hearing.passages("ann").size == count + 1
  })
}

test "a stale Lift doesn't undo a redaction that has been made again" {
  play(() => {
    hearing = dana_names_a_pupil().hearing
    hearing.withhold("Dana Cole", "Tom", :abuse)
    hers = hearing.comment_by("Dana Cole")
    hearing.lift("Dana Cole", "Tom")
    hearing.withhold("Dana Cole", "Tom", :identifies_pupil)
    lifting = Server.redactions.lift(hearing.id, hers.pick.author_id, hers.redactions[0].id)
    expect hearing.clerk.send(lifting) fails e and e.kind is :not_found
    expect hearing.passages("Dana Cole") == ["Tom"]
  })
}

test "redactions outlast a change to their comment, and go when it's withdrawn" {
  play(() => {
    Scene { hearing, dana, .. } = dana_names_a_pupil()
    withhold_name_and_number(hearing)
    _ = dana.send(Server.comments.change(hearing.id, Edit.of(private_words, "Other words")))
    expect hearing.passages("Dana Cole") == ["tom reyes", "555-0142"]

    dana_id = hearing.author_id("Dana Cole")
    dana.send(Server.comments.withdraw(hearing.id, Seen.of("Other words")))
    expect hearing.clerk.send(Server.redactions.add(hearing.id, dana_id, "Dana", :abuse)) fails e
      and e.kind is :not_found
    dana.send(Server.comments.send(hearing.id, private_words))
    expect hearing.passages("Dana Cole").is_empty()
  })
}
