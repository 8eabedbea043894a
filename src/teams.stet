// The routes for teams and their members.
import error
import json { Json }
import server/http { Created, Reply, Request, Response, SignedIn }
import server/verbs { Verbs }
import ./access
import ./retries
import ./state { database }
import ./team { Name, Role }

pub fn add_routes(edit router: http.Router<Text>) {
  router.write("POST /teams", create)
  router.read("GET /teams", list)
  router.read("GET /teams/:team/members", list_members)
  router.write("PUT /teams/:team/members/:id", set_member)
  router.write("DELETE /teams/:team/members/:id", remove_member)
}

// `code` may be any JSON, since a server with no team code ignores it.
data NewTeam is Json { name: Name, code: json.RawJson? }

data TeamView is Json { id: Text, name: Text, role: Role }
data TeamList is Json { teams: List<TeamView> }

fn create(caller: SignedIn<Text>, request: Request, new: NewTeam) -> Response {
  founder = access.founder_for(json.try_decode<Text>(new.code?.text() else "null"))
  retries.write_new_team(request, caller, retried_by: :lead, (state, tx) => {
    id = state.found_team(edit tx, founder, new.name)
    Created(TeamView { id, name: new.name, role: :lead }).respond()
  })
}

fn list(caller: SignedIn<Text>, request: Request) -> TeamList {
  database.read(request, state => {
    TeamList {
      teams: state.teams_of(caller.id).map(((id, team)) => {
        TeamView { id, name: team.name, role: team.roles[caller.id] }
      }),
    }
  })
}

data Seat is Json { role: Role }
data MemberView is Json { id: Text, name: Text, role: Role }
data MemberList is Json { members: List<MemberView> }

fn list_members(caller: SignedIn<Text>, request: Request, team: Str) -> MemberList {
  roles = database.read(request, state => state.team(access.viewer_for(state, caller, team)).roles)
  accounts = database.members()
  MemberList {
    members: roles.map((id, role) => {
      account = accounts.get(id) else panic("accounts are never removed")
      MemberView { id, name: account.name, role }
    }),
  }
}

// Adds someone to the team, or changes their role. It takes their id, which only their teammates
// can see, and not their name. Otherwise any stranger could put them in a lookalike team and get
// their uploads.
fn set_member(
  caller: SignedIn<Text>,
  request: Request,
  team: Str,
  id: Str,
  seat: Seat,
) -> Response {
  retries.write(request, caller, team, retried_by: :lead_or_self(id), (state, tx) => {
    viewer = access.writer_for(state, tx, team)
    viewer.require_lead()
    account = error.found(tx.members.get(id))
    state.set_role(edit tx, viewer, account.id, seat.role)
    http.json_of(200, MemberView { id: account.id, name: account.name, role: seat.role })
  })
}

fn remove_member(caller: SignedIn<Text>, request: Request, team: Str, id: Str) -> Response {
  retries.write(request, caller, team, retried_by: :lead_or_leaver(id), (state, tx) => {
    viewer = access.writer_for(state, tx, team)
    viewer.require_self_or_lead(id)
    _ = error.found(state.role(team, id))
    state.set_role(edit tx, viewer, id, none)
    http.empty(204)
  })
}
