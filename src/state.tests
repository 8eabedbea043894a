// These tests break the rules in `State.rules` on purpose. The routes never do, so nothing else
// would notice if one were weakened.

import ./kamb { Circle }
import ./workers { Ticket }

// Ann leads team "t", and Bo is in it. It has dataset "d", whose contouring "f" is done.
fn sample() -> State {
  var state = State {}
  state.teams.put("t", Team("Moine", "ann"))
  seat(edit state, "bo", :member)
  add_dataset(edit state, "d")
  state
}

fn seat(edit state: State, member_id: Str, role: Role) {
  _ = state.teams.update("t", team => { team.roles[member_id] = role })
}

fn outcrop(reading_count: Int, fingerprint: Str) -> Dataset {
  Dataset {
    name: "Outcrop",
    kind: :joint,
    spacing: 90,
    reading_count,
    fingerprint,
    submitted_by: "ann",
    submitted_at: Moment.epoch(),
  }
}

fn add_dataset(
  edit state: State,
  id: Str,
  reading_count: Int = 1,
  owner: Str = "t",
  fingerprint: Str = "f",
) {
  state.datasets.put(("t", id), Private(owner, outcrop(reading_count, fingerprint)))
  state.readings.put(("t", id), Private(owner, List<Reading>()))
  if not state.contourings.has(("t", "f")) { finish(edit state, 90) }
}

fn finish(edit state: State, spacing: Int) {
  state.contourings.put(("t", "f"), :done(Moment.epoch()))
  state.results.put(("t", "f"), Private("t", Contours(Circle { readings: 1 }, spacing, [])))
}

// Returns whether the rules let `user_id` make this edit to the sample. `job_for` is a team that
// the same change queues a job for.
fn is_allowed(user_id: Str, make_edit: fn(edit State), job_for: Str? = none) -> Bool {
  before = sample()
  var after = copy before, tx = saved_state.fake_tx(user_id, Moment.epoch())
  if job_for is some(team_id) {
    Contourings {}.add(edit tx, team_id, Ticket { team_id, fingerprint: "g" })
  }

  make_edit(edit after)
  saved_state.run_rules(before, after, edit tx)
  tx.broken_rule is none
}

test "only a lead changes a team" {
  expect is_allowed("ann", state => seat(edit state, "cy", :member))
  expect not is_allowed(each("bo", "cy", ""), state => seat(edit state, "cy", :member))
  expect not is_allowed("bo", state => seat(edit state, "bo", :lead))
  expect not is_allowed("bo", state => state.teams.put("u", Team("Lewisian", "ann")))
}

test "a team has at most 1,000 members" {
  expect is_allowed("ann", state => for i in 2..1_000 { seat(edit state, "{i}", :member) })
  expect not is_allowed("ann", state => for i in 2..1_001 { seat(edit state, "{i}", :member) })
}

test "only its team adds a dataset" {
  expect is_allowed("bo", state => add_dataset(edit state, "e"))
  expect not is_allowed(each("cy", "key:k", ""), state => add_dataset(edit state, "e"))
  expect not is_allowed("bo", state => add_dataset(edit state, "e", owner: "u"))
}

fn rename(edit state: State, owner: Str = "t") {
  dataset = Dataset { ..outcrop(1, "f"), name: "Ridge" }
  state.datasets.put(("t", "d"), Private(owner, dataset))
}

test "only a member changes a dataset, and never its team or its readings" {
  expect is_allowed("ann", state => rename(edit state))
  expect not is_allowed(each("cy", "key:k", ""), state => rename(edit state))
  expect not is_allowed("ann", state => rename(edit state, owner: "u"))
  expect not is_allowed("ann", state => {
    rename(edit state)
    state.readings.put(("t", "d"), Private("t", [Reading { dip_direction: 0, dip: 0 }]))
  })
}

fn remove_everything(edit state: State) {
  state.datasets.remove(("t", "d"))
  state.readings.remove(("t", "d"))
  state.contourings.remove(("t", "f"))
  state.results.remove(("t", "f"))
}

test "only a member removes a dataset" {
  expect is_allowed("bo", state => remove_everything(edit state))
  expect not is_allowed(each("cy", "key:k", ""), state => remove_everything(edit state))
}

test "readings come and go with their dataset" {
  expect not is_allowed("ann", state => state.readings.remove(("t", "d")))
  expect not is_allowed("ann", state => state.datasets.remove(("t", "d")))
}

test "a team has at most 10,000 datasets and 10,000,000 readings" {
  expect is_allowed("ann", state => for i in 1..10_000 { add_dataset(edit state, "{i}") })
  expect not is_allowed("ann", state => for i in 1..10_001 { add_dataset(edit state, "{i}") })
  expect is_allowed("ann", state => for i in 0..99 { add_dataset(edit state, "{i}", 100_000) })
  expect not is_allowed("ann", state => for i in 0..100 { add_dataset(edit state, "{i}", 100_000) })
}

test "a changed dataset takes no more of a full quota" {
  expect is_allowed("ann", state => {
    for i in 1..10_000 {
      add_dataset(edit state, "{i}", if i == 1 { 1_999 } else { 1_000 })
    }

    rename(edit state)
  })
}

test "a finished result is never changed, run again or lost" {
  user_id = each("ann", "")
  expect not is_allowed(user_id, state => finish(edit state, 45))
  expect not is_allowed(user_id, state => state.contourings.put(("t", "f"), :queued))
  expect not is_allowed(user_id, state => state.results.remove(("t", "f")))
  expect not is_allowed(user_id, state => {
    state.contourings.remove(("t", "f"))
    state.results.remove(("t", "f"))
  })
}

expect not is_allowed("ann", state => state.contourings.put(("t", "unused"), :queued), job_for: "t")

fn add_new_dataset(edit state: State, progress: Progress) {
  add_dataset(edit state, "e", fingerprint: "g")
  state.contourings.put(("t", "g"), progress)
}

test "a new contouring is queued, with a job" {
  expect is_allowed("bo", state => add_new_dataset(edit state, :queued), job_for: "t")
  expect not is_allowed("bo", state => add_new_dataset(edit state, :queued))
  expect not is_allowed("bo", state => add_new_dataset(edit state, :queued), job_for: "u")
  expect not is_allowed("bo", state => add_new_dataset(edit state, :running), job_for: "t")
}

fn add_receipt(edit state: State, user_id: Str, owner: Str = "t") {
  receipt = Receipt { digest: "", reply: "", expires_at: Moment.epoch() }
  state.receipts.put((user_id, "k"), Private(owner, receipt))
}

fn add_upload(edit state: State, user_id: Str, owner: Str = "t") {
  add_dataset(edit state, "e")
  add_receipt(edit state, user_id, owner)
}

test "a receipt is its uploader's, and is saved with a new dataset" {
  expect is_allowed("bo", state => add_upload(edit state, "bo"))
  expect not is_allowed("bo", state => add_upload(edit state, "ann"))
  expect not is_allowed("bo", state => add_upload(edit state, "bo", owner: "u"))
  expect not is_allowed("bo", state => add_receipt(edit state, "bo"))
}
