// These tests break each rule on purpose. The mutations never do, so nothing else would notice if a
// rule were weakened or removed.
import ./state { Proposal }

const start = Moment.epoch()
const deadline = start + 24h

fn sample_state() -> State {
  var db = State {}
  db.proposals.insert("late", Proposal {
    title: "Start later",
    description: "At 9.",
    closes_at: deadline,
  })

  db
}

// Returns whether the rules let this user make this edit to the sample. A user who is named after a
// role has it, and any other is a resident.
fn is_allowed(user_id: Str, now: Moment = start, make_edit: fn(edit State)) -> Bool {
  (before, role) = (sample_state(), Role.from_name(user_id) else :resident)
  var after = copy before, tx = saved_state.fake_tx(user_id, now, role.rank())
  make_edit(edit after)
  saved_state.run_rules(before, after, edit tx)
  tx.broken_rule is none
}

test "only an admin can set someone else's name" {
  expect is_allowed(each("ann", "admin"), db => db.names.put("ann", "Ann"))
  expect not is_allowed(each("bo", "clerk"), db => db.names.put("ann", "Ann"))
}

test "only a clerk can change a proposal" {
  changed = Proposal { title: "Start earlier", description: "At 7.", closes_at: deadline }
  id = each("late", "new")
  expect is_allowed(each("clerk", "admin"), db => db.proposals.put(id, changed))
  expect not is_allowed(each("ann", "board_member"), db => db.proposals.put(id, changed))
}
