import server/access_test { Customer }
import server/scenarios { anonymous }
import server/two_worlds
import ./account { joined, signed_in }
import ./hearing { Hearing, open_hearing }
import ./main { play }
import ./people { invited }
import ./proposals { post_proposal }
import ./comments

// This fails if a user can see or change what's another's, or use what's only for staff. It finds
// each export by itself, and what's meant for everyone is listed here.
test "each route keeps users apart" with scenarios {
  set_time_limit(5m)
  access_test.run(play, set_up_users, [
    :shared("/_calls/account/join"),
    :shared("/_calls/reset/*"),
    :shared("/_calls/proposals/list"),
    :shared("/_calls/proposals/one"),
    :shared("/_calls/record/get"),
    :shared_input("/_calls/comments/*", "proposal_id"),
  ])
}

// The test above lets a `:shared` route send anything. This one plays a scene twice, changing only
// a secret, and fails if any route then sends an outsider something different.
test "only an admin can tell what a resident's email address is" with scenarios {
  set_time_limit(5m)
  two_worlds.run(play, worlds => {
    (admin, (bo, _)) = (signed_in("admin"), invited("bo"))
    _ = worlds.secretly_either(
      owner: admin,
      outsiders: [bo, anonymous()],
      () => admin.post_call(Server.people.invite("Ann", "ann@example.com", :resident)),
      () => admin.post_call(Server.people.invite("Ann", "amy@example.com", :resident)),
    )
  })
}

test "no other resident, board member or visitor can read an undisputed comment" with scenarios {
  set_time_limit(5m)
  two_worlds.run(play, worlds => {
    hearing = open_hearing()
    (ann, bo, (olga, _)) = (joined("ann"), hearing.commenter("bo"), invited("olga", :board_member))
    _ = worlds.secretly_either(
      owner: ann,
      outsiders: [copy bo, olga, anonymous()],
      () => ann.post_call(Server.comments.send(hearing.id, "I am for it")),
      () => ann.post_call(Server.comments.send(hearing.id, "I am against it")),
    )

    sleep = hearing.summarize(["ann", "bo"], "Sleep.")
    hearing.rate(ann, sleep, :fair)
    hearing.rate(bo, sleep, :wrong)
  })
}

// This is called for each of two users, on one server.
fn set_up_users(name: Str) -> Customer {
  admin = signed_in("admin")
  ((clerk, _), (leaver, leaver_id)) =
    (invited("clerk-{name}", :clerk), invited("left-{name}", :clerk))
  hearing = Hearing { id: post_proposal(clerk), clerk }
  user = hearing.commenter(name)
  sleep = hearing.summarize([name], "Sleep.")
  hearing.move([name], sleep)
  hearing.rate(user, sleep, :fair)
  Customer {
    people: [user],
    staff: [copy admin, copy clerk],  // They may see every user's data.
    staff_only: [
      "/_calls/people/*", "/_calls/proposals/add", "/_calls/proposals/update",
      "/_calls/proposals/delete", "/_calls/desk/*", "/_calls/summaries/*",
    ],
    refused: [(clerk, "/_calls/people/*")],
    leavers: [(leaver, admin.new_call(Server.people.set_disabled(leaver_id, true)))],
  }
}
