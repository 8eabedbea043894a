// The stored data, and the rules that every change to it follows.
import server/saved_state { Tx }
import server/store
import ./team { Role, Team }

const max_teams_founded = 20

data TeamIndexes { member: store.Index<Text>, founder: store.Index<Text> }

TeamIndexes is store.Indexes<Text, Team> {
  fn add_keys(edit self, _id: Text, team: Team) {
    for member_id, _ in team.roles { @member.add(member_id) }
    @founder.add(team.founder)
  }
}

pub type State { teams: store.Table<Text, Team, store.InMemory, TeamIndexes> = store.Table() }
pub State is store.Tables

pub const database = saved_state.Database<State>.new()

// Returns none if they aren't in the team, or there's no such team.
pub fn State.role(self, team_id: Str, user_id: Str) -> Role? {
  team = try @teams.get(team_id)
  team.roles.get(user_id)
}

// Adds a team that's led by whoever the change is for, and returns its id.
pub fn State.found_team(edit self, edit tx: Tx, name: team.Name) -> Text {
  id = tx.new_id()
  @teams.insert(id, Team(name, tx.user_id))
  id
}

pub State is saved_state.Stored {
  keeps_members = true

  // This runs after every change, whichever route or job made it. If a rule is broken, nothing is
  // saved.
  fn rules(before: State, after: State, edit tx: Tx) {
    // A new table won't compile until it's listed here.
    State { teams } = after

    // Each team gets a share of the workers, so one person mustn't have any number of them.
    few_teams = teams.all_new_values(
      before.teams,
      team => team.founder,
      founder => teams.count_by(it => it.founder, founder) <= max_teams_founded,
    )
    tx.guard_rule("a member founds few teams", few_teams, message: "You have too many teams.")
  }
}
