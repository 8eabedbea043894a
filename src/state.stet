// The stored data, and the rules that every change to it follows.
import server/http
import server/saved_state { Tx }
import server/store
import ./access { Viewer }
import ./team { Role, Team }

const max_teams_founded = 20
const max_team_size = 1_000

data TeamIndexes { member: store.Index<Text>, founder: store.Index<Text> }

TeamIndexes is store.Indexes<Text, Team> {
  fn add_keys(edit self, _id: Text, team: Team) {
    for member_id, _ in team.roles { @member.add(member_id) }
    @founder.add(team.founder)
  }
}

pub type State { teams: store.Table<Text, Team, store.InMemory, TeamIndexes> = store.Table() }
pub State is store.Tables

pub const database = saved_state.Database<State>.new()

// Returns none if they aren't in the team, or there's no such team.
pub fn State.role(self, team_id: Str, user_id: Str) -> Role? {
  team = try @teams.get(team_id)
  team.roles.get(user_id)
}

pub fn State.teams_of(self, caller: http.SignedIn<Text>) -> List<(Text, Team)> {
  @teams.all_with_key(it => it.member, caller.id).to_list()
}

fn State.team(self, viewer: Viewer) -> Team {
  @teams.get(viewer.team_id()) else panic("a viewer's team exists")
}

pub fn State.roles(self, viewer: Viewer) -> Map<Text, Role> { @team(viewer).roles }

// Adds a team that's led by whoever the change is for, and returns its id.
pub fn State.found_team(edit self, edit tx: Tx, name: team.Name) -> Text {
  id = tx.new_id()
  @teams.insert(id, Team(name, tx.user_id))
  id
}

// A role of none takes the member out of the team.
pub fn State.set_role(edit self, edit tx: Tx, viewer: Viewer, member_id: Str, role: Role?) {
  var changed = @team(viewer)
  if role is some(given) {
    changed.roles[member_id] = given
  } else {
    changed = changed.without(member_id)
  }

  @teams.put(viewer.team_id(), changed)
  if role != some(:lead) { tx.withhold_stored_responses(member_id) }
}

pub State is saved_state.Stored {
  keeps_members = true

  // This runs after every change, whichever route or job made it. If a rule is broken, nothing is
  // saved.
  fn rules(before: State, after: State, edit tx: Tx) {
    // A new table won't compile until it's listed here.
    State { teams: _ } = after

    team_rules(before, after, edit tx)
  }
}

fn team_rules(before: State, after: State, edit tx: Tx) {
  by_leads = after.teams.all_changes(before.teams, (id, old_team, new_team) => {
    was = old_team else return after.role(id, tx.user_id) is some(:lead)
    before.role(id, tx.user_id) is some(:lead) or new_team == some(was.without(tx.user_id))
  })

  tx.guard_rule("only a lead changes a team, though anyone may leave it", by_leads)

  // A request may break the rest. They have messages, so it gets 409 and not 500.
  is_led = after.teams.all_changes(before.teams, (_, _, team) => team?.has_lead() == true)
  tx.guard_rule("a team has a lead", is_led, message: "A team needs a lead.")

  is_small =
    after.teams.all_new_values(before.teams, team => team.roles.size, size => size <= max_team_size)
  tx.guard_rule("a team has few members", is_small, message: "The team has too many members.")

  // Each team gets a share of the workers, so one person mustn't have any number of them.
  few_teams = after.teams.all_new_values(
    before.teams,
    team => team.founder,
    founder => after.teams.count_by(it => it.founder, founder) <= max_teams_founded,
  )

  tx.guard_rule("a member founds few teams", few_teams, message: "You have too many teams.")
}
