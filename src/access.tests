import calls { Seen }
import server/access_test { Customer }
import server/scenarios { Reply, TestClient, anonymous }
import server/two_worlds
import ../share/standing { Verdict }
import ./account { joined, signed_in }
import ./hearing { Ending, Hearing, open_hearing }
import ./main { play }
import ./people { invited }
import ./proposals { post_proposal }
import ./board
import ./comments
import ./ratings
import ./redactions
import ./state { Wording }

// This fails if a user can see or change what's another's, or use what's only for staff. It finds
// each export by itself, and what's meant for everyone is listed here.
test "each route keeps users apart" with scenarios {
  set_time_limit(5m)
  access_test.run(play, set_up_users, [
    :shared("/_calls/account/join"),
    :shared("/_calls/reset/*"),
    :shared("/_calls/proposals/list"),
    :shared("/_calls/proposals/one"),
    :shared("/_calls/proposals/history"),
    :shared("/_calls/record/get"),
    :shared("/_calls/minutes/list"),
    :shared("/_calls/minutes/get"),
    :shared_input("/_calls/comments/*", "proposal_id"),
  ])
}

// The test above lets a `:shared` route send anything. This one plays a scene twice, changing only
// a secret, and fails if any route then sends an outsider something different.
test "only an admin can tell what a resident's email address is" with scenarios {
  set_time_limit(5m)
  two_worlds.run(play, worlds => {
    (admin, (bo, _)) = (signed_in("admin"), invited("bo"))
    _ = worlds.secretly_either(
      owner: admin,
      outsiders: [bo, anonymous()],
      () => admin.post_call(Server.people.invite("Ann", "ann@example.com", :resident)),
      () => admin.post_call(Server.people.invite("Ann", "amy@example.com", :resident)),
    )
  })
}

test "no other resident, board member or visitor can read an undisputed comment" with scenarios {
  set_time_limit(5m)
  two_worlds.run(play, worlds => {
    hearing = open_hearing()
    (ann, bo, (olga, _)) = (joined("ann"), hearing.commenter("bo"), invited("olga", :board_member))
    _ = worlds.secretly_either(
      owner: ann,
      outsiders: [copy bo, olga, anonymous()],
      () => ann.post_call(Server.comments.send(hearing.id, "I am for it")),
      () => ann.post_call(Server.comments.send(hearing.id, "I am against it")),
    )

    sleep = hearing.summarize(["ann", "bo"], "Sleep.")
    hearing.rate(ann, sleep, :fair)
    hearing.rate(bo, sleep, :wrong)
    _ = hearing.kept(hearing.keep())
  })
}

test "no other resident, board member or visitor can tell who confirmed" with scenarios {
  set_time_limit(5m)
  two_worlds.run(play, worlds => {
    (hearing, (olga, _)) = (open_hearing(), invited("olga", :board_member))
    (ann, bo, cy) = (hearing.commenter("ann"), hearing.commenter("bo"), hearing.commenter("cy"))
    sleep = hearing.summarize(["ann", "bo", "cy"], "Sleep.")
    hearing.rate(bo, sleep, :wrong)
    confirming = Server.ratings.give(hearing.id, Seen.of(sleep), :fair, "")
    _ = worlds.secretly_either(
      owner: copy ann,
      outsiders: [copy bo, olga, anonymous()],
      () => ann.post_call(confirming),
      () => cy.post_call(confirming),
    )

    _ = hearing.kept(hearing.keep())
  })
}

// In the test above, both have commented. Here it's also secret which of them did.
test "no outsider can tell whose comment is behind a confirmation" with scenarios {
  set_time_limit(5m)
  two_worlds.run(play, worlds => {
    (hearing, (olga, _)) = (open_hearing(), invited("olga", :board_member))
    (ann, cy, bo) = (joined("ann"), joined("cy"), hearing.commenter("bo"))
    sleep = hearing.summarize(["bo"], "Sleep.")
    hearing.rate(bo, sleep, :wrong)
    _ = worlds.secretly_either(
      owner: copy ann,
      outsiders: [copy bo, olga, anonymous()],
      () => comment_and_rate(hearing, ann, "ann", "My words", sleep, :fair, ""),
      () => comment_and_rate(hearing, cy, "cy", "My words", sleep, :fair, ""),
    )
  })
}

test "a cleared \"fair\" leaves no trace of who gave it" with scenarios {
  set_time_limit(5m)
  is_moved = each(true, false)
  two_worlds.run(play, worlds => {
    (hearing, (olga, _)) = (open_hearing(), invited("olga", :board_member))
    (ann, cy, bo) = (joined("ann"), joined("cy"), hearing.commenter("bo"))
    sleep = hearing.summarize(["bo"], "Sleep.")
    hearing.rate(bo, sleep, :wrong)
    _ = worlds.secretly_either(
      owner: copy ann,
      outsiders: [copy bo, olga, anonymous()],
      () => comment_and_rate(hearing, ann, "ann", "I am for it", sleep, :fair, ""),
      () => comment_and_rate(hearing, cy, "cy", "I am against it", sleep, :fair, ""),
    )

    _ = if is_moved {
      hearing.summarize(["ann", "cy"], "Rest.")
    } else {
      hearing.reword(sleep, "Rest.")
    }
  })
}

test "an objection that has ended leaves no trace of its words, verdict or note" with scenarios {
  set_time_limit(5m)
  (ending, was_earlier) = (each(Ending.all), each(true, false))
  two_worlds.run(play, worlds => {
    (hearing, (olga, _)) = (open_hearing(), invited("olga", :board_member))
    (ann, bo) = (joined("ann"), hearing.commenter("bo"))
    (sleep, buses) = (hearing.summarize(["bo"], "Sleep."), hearing.summarize(["bo"], "Buses."))
    hearing.rate(bo, buses, :wrong)
    _ = worlds.secretly_either(
      owner: copy ann,
      outsiders: [copy bo, olga, anonymous()],
      () => comment_and_rate(hearing, ann, "ann", "I am for it", sleep, :wrong, "Sports."),
      () => comment_and_rate(
        hearing,
        ann,
        "ann",
        "I am against it",
        sleep,
        :partly_fair,
        "My job.",
      ),
    )

    words = hearing.desk().comments[1].text
    if was_earlier { hearing.move(["ann"], buses) }
    kept_id = hearing.keep()
    hearing.end_objection(ann, ending, changed_to: "{words}!")
    if ending is :withdrawn { ann.send(Server.comments.send(hearing.id, "{words}!")) }
    _ = hearing.kept(kept_id)
  })
}

test "a note that has been replaced leaves no trace of what it said" with scenarios {
  set_time_limit(5m)
  two_worlds.run(play, worlds => {
    (hearing, (olga, _)) = (open_hearing(), invited("olga", :board_member))
    (ann, bo) = (joined("ann"), hearing.commenter("bo"))
    sleep = hearing.summarize(["bo"], "Sleep.")
    _ = worlds.secretly_either(
      owner: copy ann,
      outsiders: [copy bo, olga, anonymous()],
      () => comment_and_rate(hearing, ann, "ann", "My words", sleep, :wrong, "Sports."),
      () => comment_and_rate(hearing, ann, "ann", "My words", sleep, :wrong, "My job."),
    )

    _ = ann.send(Server.comments.mine(hearing.id))  // The test needs its owner to read a secret.
    kept_id = hearing.keep()
    hearing.rate(ann, sleep, :partly_fair, note: "Buses.")
    _ = hearing.kept(kept_id)
  })
}

test "no resident or visitor can tell what's under a mark, or how long it is" with scenarios {
  set_time_limit(5m)
  two_worlds.run(play, worlds => {
    (hearing, ann) = (open_hearing(), joined("ann"))
    bo = hearing.commenter("bo")
    sleep = hearing.summarize(["bo"], "Sleep.")
    _ = worlds.secretly_either(
      owner: copy ann,
      outsiders: [copy bo, anonymous()],
      () => withhold_and_object(hearing, ann, "Al", sleep),
      () => withhold_and_object(hearing, ann, "Tom\nReyes, of class 4", sleep),
    )

    _ = hearing.kept(hearing.keep())
  })
}

fn withhold_and_object(hearing: Hearing, ann: TestClient, pupil: Str, wording: Wording) -> Reply {
  ann.send(Server.comments.send(hearing.id, "{pupil} is ill"))
  hearing.move(["ann"], wording)
  hearing.withhold("ann", pupil, :identifies_pupil)
  ann.post_call(Server.ratings.give(hearing.id, Seen.of(wording), :wrong, "Ask {pupil}"))
}

test "with no objection standing, not even the board can tell of a redaction" with scenarios {
  set_time_limit(5m)
  two_worlds.run(play, worlds => {
    (hearing, (olga, _)) = (open_hearing(), invited("olga", :board_member))
    (ann, bo) = (hearing.commenter("ann"), hearing.commenter("bo"))
    sleep = hearing.summarize(["ann", "bo"], "Sleep.")
    for resident in [copy ann, copy bo] { hearing.rate(resident, sleep, :wrong) }
    hearing.withhold("bo", "words", :abuse)
    ann_id = hearing.author_id("ann")
    _ = worlds.secretly(
      owner: copy ann,
      outsiders: [copy bo, olga, anonymous()],
      () => hearing.clerk.post_call(Server.redactions.add(hearing.id, ann_id, "words", :abuse)),
    )

    ann.send(Server.ratings.take_back(hearing.id))
  })
}

fn comment_and_rate(
  hearing: Hearing,
  resident: TestClient,
  name: Str,
  words: Str,
  wording: Wording,
  verdict: Verdict,
  note: Str,
) -> Reply {
  resident.send(Server.comments.send(hearing.id, words))
  hearing.move([name], wording)
  resident.post_call(Server.ratings.give(hearing.id, Seen.of(wording), verdict, note))
}

// This is called for each of two users, on one server.
fn set_up_users(name: Str) -> Customer {
  admin = signed_in("admin")
  ((clerk, _), (leaver, leaver_id)) =
    (invited("clerk-{name}", :clerk), invited("left-{name}", :clerk))
  hearing = Hearing { id: post_proposal(clerk), clerk }
  user = hearing.commenter(name)
  sleep = hearing.summarize([name], "Sleep.")
  hearing.move([name], sleep)
  hearing.rate(user, sleep, :fair)
  for passage in ["words", name] { hearing.withhold(name, passage, :abuse) }
  hearing.lift(name, "words")
  _ = hearing.kept(hearing.keep())
  (board_member, _) = invited("board-{name}", :board_member)
  _ = board_member.send(Server.board.in_full(hearing.id, hearing.comment_by(name).redactions[0].id))
  Customer {
    people: [user],
    staff: [copy admin, copy clerk, copy board_member],  // `refused` says what each may not use.
    staff_only: [
      "/_calls/people/*", "/_calls/proposals/add", "/_calls/proposals/update",
      "/_calls/proposals/delete", "/_calls/desk/*", "/_calls/summaries/*", "/_calls/redactions/*",
      "/_calls/board/*", "/_calls/minutes/keep",
    ],
    refused: [(clerk, "/_calls/people/*"), (copy board_member, "/_calls/minutes/keep")]
      + ["people", "desk", "summaries", "redactions"].map(
        file => (copy board_member, Text("/_calls/{file}/*"))
      ),
    leavers: [(leaver, admin.new_call(Server.people.set_disabled(leaver_id, true)))],
  }
}
