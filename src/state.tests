// These tests break the rules in `State.rules` on purpose. The routes never do, so nothing else
// would notice if one were weakened.

// Ann leads team "t", and Bo is in it.
fn sample() -> State {
  var state = State {}
  state.teams.put("t", Team("Moine", "ann"))
  seat(edit state, "bo", :member)
  state
}

fn seat(edit state: State, member_id: Str, role: Role) {
  _ = state.teams.update("t", team => { team.roles[member_id] = role })
}

// Returns whether the rules let `user_id` make this edit to the sample.
fn is_allowed(user_id: Str, make_edit: fn(edit State)) -> Bool {
  before = sample()
  var after = copy before, tx = saved_state.fake_tx(user_id, Moment.epoch())
  make_edit(edit after)
  saved_state.run_rules(before, after, edit tx)
  tx.broken_rule is none
}

test "only a lead changes a team" {
  expect is_allowed("ann", state => seat(edit state, "cy", :member))
  expect not is_allowed(each("bo", "cy", ""), state => seat(edit state, "cy", :member))
  expect not is_allowed("bo", state => seat(edit state, "bo", :lead))
  expect not is_allowed("bo", state => state.teams.put("u", Team("Lewisian", "ann")))
}

test "a team has at most 1,000 members" {
  expect is_allowed("ann", state => for i in 2..1_000 { seat(edit state, "{i}", :member) })
  expect not is_allowed("ann", state => for i in 2..1_001 { seat(edit state, "{i}", :member) })
}
