// The stored data, and the rules that every change to it follows.
import server/api_keys
import server/jobs { Queue }
import server/private_rows { Private }
import server/saved_state { Tx }
import server/store
import ./access { Founder, Viewer }
import ./contours { Contours }
import ./dataset { Dataset, Progress }
import ./orientation { Reading }
import ./receipts { Receipt, ReceiptIndexes, ReceiptKey }
import ./team { Role, Team }
import ./validity { inside, is_valid }
import ./workers { Contourings }

const max_teams_founded = 20
const max_team_size = 1_000
const max_datasets_per_team = 10_000
const max_readings_per_team = 10_000_000

data TeamIndexes { member: store.Index<Text>, founder: store.Index<Text> }

TeamIndexes is store.Indexes<Text, Team> {
  fn add_keys(edit self, _id: Text, team: Team) {
    for member_id, _ in team.roles { @member.add(member_id) }
    @founder.add(team.founder)
  }
}

// A team's id, and then a dataset's id or a contouring's fingerprint.
pub type Key = (Text, Text)

pub data DatasetIndexes { contouring: store.Index<Key>, readings_of_team: store.Index<Text> }

pub DatasetIndexes is store.Indexes<Key, Private<Dataset>> {
  fn add_keys(edit self, key: Key, stored: Private<Dataset>) {
    @contouring.add((key.0, stored.read_for_index(@contouring).fingerprint))
    @readings_of_team.add_amount(key.0, stored.read_for_index(@readings_of_team).reading_count)
  }
}

// A `Private` row can only be looked into through access.stet, so a handler that finds the wrong
// row can't show it. The large rows are kept on disk.
pub type State {
  teams: store.Table<Text, Team, store.InMemory, TeamIndexes> = store.Table(),
  pub datasets: store.Table<Key, Private<Dataset>, store.InMemory, DatasetIndexes> = store.Table(),
  pub readings: store.Table<Key, Private<List<Reading>>, store.OnDisk> = store.Table(),
  pub contourings: store.Table<Key, Progress> = store.Table(),
  pub results: store.Table<Key, Private<Contours>, store.OnDisk> = store.Table(),
  pub receipts: store.Table<ReceiptKey, Private<Receipt>, store.OnDisk, ReceiptIndexes> =
    store.Table(),
}

pub State is store.Tables

pub proof fn new_state_is_valid() { claim is_valid(State {}) }

pub const database = saved_state.Database<State>.new()

// Returns none if they aren't in the team, or there's no such team.
pub fn State.role(self, team_id: Str, user_id: Str) -> Role? {
  // The rules and the routes both call this, so they wouldn't notice a mistake in it.
  claim if @teams.row(team_id) is some(found) {
    result == found.roles.get(user_id)
  } else {
    result is none
  }

  team = try @teams.get(team_id)
  team.roles.get(user_id)
}

pub fn State.teams_of(self, member_id: Str) -> List<(Text, Team)> {
  @teams.all_with_key(it => it.member, member_id).to_list()
}

pub fn State.team(self, viewer: Viewer) -> Team {
  @teams.get(viewer.team_id()) else panic("a viewer's team exists")
}

// Adds a team that's led by whoever the change is for, and returns its id.
pub fn State.found_team(edit self, edit tx: Tx, _: Founder, name: team.Name) -> Text {
  id = tx.new_id()
  @teams.insert(id, Team(name, tx.user_id))
  id
}

// A role of none takes the member out of the team.
pub fn State.set_role(edit self, edit tx: Tx, viewer: Viewer, member_id: Str, role: Role?) {
  // Only `found_team` adds a team.
  claim every id: Text { (@teams.row(id) is none) == ((old @teams).row(id) is none) }

  var changed = @team(viewer)
  if role is some(given) {
    changed.roles[member_id] = given
  } else {
    changed = changed.without(member_id)
  }

  @teams.put(viewer.team_id(), changed)
  if role != some(:lead) { end_lead_rights(edit tx, viewer.team_id(), member_id) }
}

// Someone who's no longer a lead may have kept a copy of the keys that they made.
fn end_lead_rights(edit tx: Tx, team_id: Str, member_id: Str) {
  for key in api_keys.list(tx.members, :team(team_id)) {
    if key.creator == member_id { api_keys.revoke(edit tx, :team(team_id), key.id) }
  }
}

pub State is saved_state.Stored {
  keeps_members = true
  keeps_jobs = true

  // This runs after every change, whichever route or job made it. If a rule is broken, nothing is
  // saved.
  fn rules(before: State, after: State, edit tx: Tx) {
    // A new table won't compile until it's listed here.
    State { teams: _, datasets: _, readings: _, contourings: _, results: _, receipts: _ } = after

    team_rules(before, after, edit tx)
    dataset_access_rules(before, after, edit tx)
    readings_rules(before, after, edit tx)
    quota_rules(before, after, edit tx)
    contouring_rules(before, after, edit tx)
    receipt_rules(before, after, edit tx)

    // These never run, since a rule can't look inside a row. They're proved of every route and job.
    if not tx.skips_proof {
      proved require is_changed_by_submitter_or_lead(before, after, tx.user_id)
      proved require keeps_fixed_fields(before, after)
      proved require if is_valid(before) { is_valid(after) }
    }
  }
}

// Removing a dataset counts as changing it.
spec fn is_changed_by_submitter_or_lead(before: State, after: State, user_id: Str) -> Bool {
  every key: Key {
    if inside(before.datasets.row(key)) is some(was)
        and inside(after.datasets.row(key)) != some(was) {
      was.submitted_by == user_id or before.role(key.0, user_id) is some(:lead)
    }
  }
}

spec fn keeps_fixed_fields(before: State, after: State) -> Bool {
  every key: Key {
    if inside(before.datasets.row(key)) is some(was)
        and inside(after.datasets.row(key)) is some(now) {
      now.reading_count == was.reading_count
        and now.submitted_by == was.submitted_by
        and now.submitted_at == was.submitted_at
    }
  }
}

fn team_rules(before: State, after: State, edit tx: Tx) {
  by_leads = after.teams.all_changes(before.teams, (id, old_team, new_team) => {
    was = old_team else return after.role(id, tx.user_id) is some(:lead)
    before.role(id, tx.user_id) is some(:lead) or new_team == some(was.without(tx.user_id))
  })

  kept_by_leads = tx.keeps_rule("only a lead changes a team, though anyone may leave it", by_leads)
  proved require kept_by_leads

  // A request may break the rest. They have messages, so it gets 409 and not 500.
  is_led = after.teams.all_changes(before.teams, (_, _, team) => team?.has_lead() == true)
  tx.guard_rule("a team has a lead", is_led, message: "A team needs a lead.")

  is_small =
    after.teams.all_new_values(before.teams, team => team.roles.size, size => size <= max_team_size)
  tx.guard_rule("a team has few members", is_small, message: "The team has too many members.")

  // Each team gets a share of the workers, so one person mustn't have any number of them.
  few_teams = after.teams.all_new_values(
    before.teams,
    team => team.founder,
    founder => after.teams.count_by(it => it.founder, founder) <= max_teams_founded,
  )

  tx.guard_rule("a member founds few teams", few_teams, message: "You have too many teams.")
}

fn is_by_tablet(tx: Tx, team_id: Str) -> Bool {
  api_keys.list(tx.members, :team(team_id)).any(key => tx.user_id == "key:{key.id}")
}

fn dataset_access_rules(before: State, after: State, edit tx: Tx) {
  by_own_team = after.datasets.all_changes(before.datasets, ((team_id, _), old_row, _) => {
    before.role(team_id, tx.user_id) is not none or (old_row is none and is_by_tablet(tx, team_id))
  })

  tx.guard_rule("only its team adds, changes or removes a dataset", by_own_team)

  // A proof can't tell whose key a tablet has, so this is the part of that rule that's proved.
  by_members = after.datasets.all_changes(before.datasets, ((team_id, _), old_row, _) => {
    old_row is none or before.role(team_id, tx.user_id) is not none
  })

  kept_by_members =
    tx.keeps_rule("only a member of its team changes or removes a dataset", by_members)
  proved require kept_by_members

  in_own_team = after.datasets.all_changes(before.datasets, (key, _, new_row) => {
    new_row is none or new_row?.owner == some(key.0)
  })

  kept_in_team = tx.keeps_rule("a dataset belongs to its team", in_own_team)
  proved require kept_in_team
}

fn readings_rules(before: State, after: State, edit tx: Tx) {
  with_dataset = after.readings.all_changes(before.readings, (key, _, _) => {
    before.datasets.has(key) != after.datasets.has(key)
  })

  has_readings = after.datasets.all_changes(before.datasets, (key, old_row, new_row) => {
    is_edit = old_row is not none and new_row is not none
    is_edit or after.readings.has(key) == (new_row is not none)
  })

  kept_together =
    tx.keeps_rule("readings come and go with their dataset", with_dataset and has_readings)
  proved require kept_together
}

fn quota_rules(before: State, after: State, edit tx: Tx) {
  within_quota = after.datasets.all_new_values(
    before.datasets,
    row => row.owner,
    team_id => {
      after.datasets.count_under(team_id) <= max_datasets_per_team
        and after.datasets.sum_by(it => it.readings_of_team, team_id) <= max_readings_per_team
    },
  )

  tx.guard_rule(
    "a team keeps to its quota",
    within_quota,
    message: "The team has too many datasets or readings.",
  )
}

fn contouring_rules(before: State, after: State, edit tx: Tx) {
  while_used = after.contourings.all_changes(before.contourings, (key, _, progress) => {
    (progress is not none) == (after.datasets.count_by(it => it.contouring, key) > 0)
  })

  tx.guard_rule("a contouring is kept just while a dataset uses it", while_used)

  has_job = after.contourings.all_changes(before.contourings, ((team_id, _), was, progress) => {
    was is not none or (progress is some(:queued) and Contourings {}.count_for(tx, team_id) > 0)
  })

  tx.guard_rule("a new contouring is queued, and its team has a job", has_job)

  only_forward = after.contourings.all_changes(before.contourings, (key, was, progress) => {
    after.results.has(key) == (progress is some(:done(_)))
      and (was is not some(:done(_)) or progress is none)
  })

  tx.guard_rule("a contouring that's done has a result, and stays done", only_forward)
  if not tx.skips_proof {
    proved require if is_valid(before) { only_forward }
  }

  is_fixed = after.results.all_changes(before.results, (key, old_row, new_row) => match new_row {
    some(row) =>
      old_row is none and row.owner == key.0 and after.contourings.get(key) is some(:done(_))
    none => not after.contourings.has(key)
  })

  kept_fixed = tx.keeps_rule("a result belongs to its team, and is never edited", is_fixed)
  proved require kept_fixed
}

fn receipt_rules(before: State, after: State, edit tx: Tx) {
  with_upload = after.receipts.all_changes(before.receipts, ((user_id, _), _, new_row) => {
    team_id = new_row?.owner else return true
    user_id == tx.user_id
      and after.datasets.count_under(team_id) > before.datasets.count_under(team_id)
  })

  tx.guard_rule("a receipt is its uploader's, and is saved with a new dataset", with_upload)
}
