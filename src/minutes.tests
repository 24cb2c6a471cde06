// Keeping a record for the minutes. kept_screen.tests has what the page shows of one.
import calls { Seen }
import tasks
import server/scenarios { anonymous, checkpoint, kill, start, wait }
import ../share/standing { Verdict }
import ./account { signed_in }
import ./hearing { Ending, Hearing, mail_counts, open_hearing }
import ./main { play }
import ./people { invited }
import ./proposals { post_proposal, sample_details }
import ./scene { Scene, add_cy_and_ed, dana_objects }
import ./comments
import ./ratings

with scenarios

fn kept_ids(hearing: Hearing) -> List<Text> {
  anonymous().send(Server.minutes.list(hearing.id)).map(it => it.id)
}

// ## The clerk

test "a kept record has the summaries and counts of its moment, even after a restart" {
  play(() => {
    Scene { hearing, sleep, .. } = dana_objects()
    (cy, buses) = add_cy_and_ed(hearing)
    id = hearing.keep()
    _ = hearing.reword(sleep, "Rest.")
    hearing.rate(cy, buses, :fair)
    kill()
    start([])

    kept = hearing.kept(id)
    expect kept.tally == Tally { confirmed: 1, disputed: 1, unanswered: 1, unsummarized: 1 }
    expect kept.summaries.map(
      it => (it.summary.wording, it.summary.tally.confirmed, it.summary.tally.total())
    ) == [(sleep, 1, 2), (buses, 0, 1)]
  })
}

test "keeping a record changes no comment, answer or count, and sends no email" {
  play(() => {
    hearing = dana_objects().hearing
    (cy, buses) = add_cy_and_ed(hearing)
    wait(30m)
    (since, before) = (checkpoint(), hearing.desk())
    _ = hearing.keep()
    wait(30m)
    expect hearing.desk() == before
    expect mail_counts(since, ["dana", "bo", "cy", "ed", "clerk", "admin"]) == [0, 0, 0, 0, 0, 0]

    hearing.rate(cy, buses, :fair)
  })
}

test "only a clerk or an admin can keep a record" {
  play(() => {
    Scene { hearing, dana, .. } = dana_objects()
    add_cy_and_ed(hearing)
    for user in [dana, invited("olga", :board_member).0, anonymous()] {
      expect user.send(Server.minutes.keep(hearing.id)) fails e
        and e.kind is :forbidden | :signed_out
    }

    expect hearing.clerk.send(Server.minutes.keep("made-up")) fails e and e.kind is :not_found
    id = signed_in("admin").send(Server.minutes.keep(hearing.id))
    expect kept_ids(hearing) == [id]
  })
}

test "each proposal can have ten, which are listed oldest first" {
  play(() => {
    first = open_hearing()
    second = Hearing { ..first, id: post_proposal(first.clerk, "Close the pool") }
    for hearing in [copy first, copy second] {
      ids = List.filled_by(10, _ => hearing.keep())
      expect hearing.keep() fails e and e.kind is :invalid
      expect kept_ids(hearing) == ids
    }

    expect second.kept(kept_ids(first)[0]) fails e and e.kind is :not_found
  })
}

test "of two clerks who keep the tenth at once, one is refused" {
  play(() => {
    hearing = open_hearing()
    for _ in 0..9 { _ = hearing.keep() }
    clerks = [copy hearing.clerk, invited("deputy", :clerk).0]
    replies = simulate(
      only: [],
      () => tasks.map_index(2, i => clerks[i].post_call(Server.minutes.keep(hearing.id))),
    )

    expect replies.count(reply => reply.status() == 200) == 1 and kept_ids(hearing).size == 10
  })
}

test "a kept record outlasts the comments, and goes only with its own proposal" {
  play(() => {
    hearing = open_hearing()
    other = Hearing { ..hearing, id: post_proposal(hearing.clerk, "Close the pool") }
    ann = hearing.commenter("ann")
    (id, other_id) = (hearing.keep(), other.keep())
    deleting = Server.proposals.delete(hearing.id, Seen.of(sample_details()))
    expect hearing.clerk.send(deleting) fails e and e.kind is :invalid
    ann.send(Server.comments.withdraw(hearing.id, Seen.of("ann's words")))
    expect hearing.kept(id).tally.unsummarized == 1

    hearing.clerk.send(deleting)
    expect hearing.kept(id) fails e and e.kind is :not_found
    expect other.kept(other_id).title == "Close the pool"
  })
}

// ## The objections

test "a record that has just been kept is today's, and stays so whatever a clerk regroups" {
  play(() => {
    Scene { hearing, bo, sleep, .. } = dana_objects()
    (cy, buses) = add_cy_and_ed(hearing)
    hearing.rate(cy, buses, :partly_fair)
    hearing.move(["cy"], sleep)
    (today, id) = (hearing.record(), hearing.keep())
    expect today.summaries[0].disputes.size == 1 and today.summaries[0].earlier_objections.size == 1

    // Cy's is a dispute again, and Dana's is an earlier objection.
    hearing.move(["dana", "bo", "cy"], buses)
    hearing.rate(bo, buses, :wrong)
    hearing.rate(cy, buses, :partly_fair)
    expect hearing.kept(id).summaries
      == today.summaries.map(summary => ShownSummary { summary, ended: 0 })
  })
}

test "an objection that ends leaves every kept record for good, and the counts stay" {
  (ending, has_objected_again) = (each(Ending.all), each(false, true))
  play(() => {
    Scene { hearing, dana, sleep, .. } = dana_objects()
    (cy, buses) = add_cy_and_ed(hearing)
    hearing.rate(cy, buses, :wrong)
    ids = [hearing.keep(), hearing.keep()]
    if has_objected_again {
      hearing.rate(dana, sleep, :partly_fair, note: "I meant music.")
    }

    var expected = ids.map(id => hearing.kept(id))
    for edit kept in expected {
      kept.summaries[0].summary.disputes.clear()
      kept.summaries[0].ended = 1
    }

    hearing.end_objection(dana, ending)
    if ending is :withdrawn { dana.send(Server.comments.send(hearing.id, "dana's words")) }
    expect ids.map(id => hearing.kept(id)) == expected
    hearing.move(["dana"], sleep)
    hearing.rate(dana, sleep, :wrong, note: "I meant sports.")
    expect ids.map(id => hearing.kept(id)) == expected
  })
}

test "objecting again, with a new note or verdict or to new words, ends nothing on any kept record" {
  (is_moved, verdict, note) = (
    each(false, true),
    each(Verdict.wrong, :partly_fair),
    each("I meant sports.", "I meant music."),
  )
  play(() => {
    Scene { hearing, dana, sleep, .. } = dana_objects()
    (cy, buses) = add_cy_and_ed(hearing)
    hearing.rate(cy, buses, :wrong, note: "I meant trains.")
    ids = [hearing.keep(), hearing.keep()]
    var expected = ids.map(id => hearing.kept(id))
    for edit kept in expected {
      if note == "I meant sports." { continue }
      edit hers = kept.summaries[0].summary.disputes[0]
      (hers.quote.note.start, hers.is_note_taken_down) = ("", true)
    }

    if is_moved { hearing.move(["dana"], buses) }
    hearing.rate(dana, if is_moved { buses } else { sleep }, verdict, note: note)
    expect ids.map(id => hearing.kept(id)) == expected
  })
}

test "a note that she adds later leaves a kept record as it was, even once it has a mark" {
  play(() => {
    Scene { hearing, dana, sleep, .. } = dana_objects(note: "")
    id = hearing.keep()
    before = hearing.kept(id)
    hearing.rate(dana, sleep, :wrong, note: "I meant sports.")
    hearing.withhold("dana", "sports", :abuse)
    expect hearing.kept(id) == before
    hearing.rate(dana, sleep, :partly_fair)
    expect hearing.kept(id) == before
  })
}

test "a record that's kept just as she objects again has one answer or the other, and no mix" {
  play(() => {
    Scene { hearing, dana, sleep, .. } = dana_objects()
    add_cy_and_ed(hearing)
    _ = simulate(only: [], () => tasks.map_index(2, i => {
      if i == 0 {
        _ = hearing.keep()
      } else {
        hearing.rate(dana, sleep, :partly_fair, note: "Jobs.")
      }
    }))

    hers = hearing.kept(kept_ids(hearing)[0]).summaries[0].summary.disputes[0]
    expect (hers.verdict, hers.quote.note.start[..], hers.is_note_taken_down) is (:wrong, "", true)
      | (:partly_fair, "Jobs.", false)
  })
}

test "an objection that's taken back just as the record is kept isn't quoted on it" {
  play(() => {
    Scene { hearing, dana, .. } = dana_objects()
    add_cy_and_ed(hearing)
    _ = simulate(only: [], () => tasks.map_index(2, i => {
      if i == 0 { _ = hearing.keep() } else { dana.send(Server.ratings.take_back(hearing.id)) }
    }))

    kept = hearing.kept(kept_ids(hearing)[0])
    expect kept.summaries[0].summary.disputes.is_empty()
    expect kept.summaries[0].ended == kept.tally.disputed
  })
}
