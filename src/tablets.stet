// Field tablets, which submit readings with a key that belongs to their team.
import json { Json }
import server/account
import server/api_keys { Key }
import server/http { Request, Response, SignedIn }
import server/members
import server/verbs { Verbs }
import ./access
import ./catalog
import ./dataset { Submission }
import ./datasets
import ./details { Details }
import ./grid { Spacing }
import ./orientation { Kind, Reading }
import ./retries
import ./state { database }
import ./team { Name }

pub fn add_routes(edit router: http.Router<Text>) {
  router.with(members.slow, group => group.write("POST /teams/:team/keys", create_key))
  router.read("GET /teams/:team/keys", list_keys)
  router.write("DELETE /teams/:team/keys/:id", revoke_key)

  // This is the only route that takes a key.
  options = http.Options { ..datasets.large_body, caller_kinds: ["team_key"] }
  router.with(options, group => group.write("POST /tablet/datasets", submit))
}

// A key outlasts the session that makes it, so this always asks for the password.
fn create_key(caller: SignedIn<Text>, request: Request, team: Str) -> Response {
  access.viewer_for(database.state(), caller, team).require_lead()
  (password, label) = (account.password_if_sent(request), account.text_in(request, "label"))
  api_keys.create(
    request,
    caller,
    password,
    label,
    database,
    password_grace: 0s,
    rights: :team(team),
    (state, tx, key) => {
      access.writer_for(state, tx, team).require_lead()
      http.json_of(201, key)
    },
  )
}

data KeyList is Json { keys: List<Key> }

fn list_keys(caller: SignedIn<Text>, team: Str) -> KeyList {
  access.viewer_for(database.state(), caller, team).require_lead()
  KeyList { keys: api_keys.list(database.members(), :team(team)) }
}

fn revoke_key(caller: SignedIn<Text>, request: Request, team: Str, id: Str) -> Response {
  retries.write(request, caller, team, retried_by: :lead, (state, tx) => {
    access.writer_for(state, tx, team).require_lead()
    api_keys.revoke(edit tx, :team(team), id)
    http.empty(204)
  })
}

type DipDirection = F64 where 0.0 <= it <= 360.0
type Dip = F64 where 0.0 <= it <= 90.0
data SentReading is Json { dip_direction: DipDirection, dip: Dip }
data SentDataset is Json { name: Name, kind: Kind, spacing: Spacing, readings: List<SentReading> }

fn submit(caller: SignedIn<Text>, request: Request, body: http.Later<SentDataset>) -> Response {
  submission = request.compute(() => {
    sent = body.read()
    readings = sent.readings.map(
      given => Reading.of_degrees(given.dip_direction, given.dip)
        else panic("its type has those ranges")
    )
    Submission(sent.name, sent.kind, sent.spacing, readings)
  })

  // The tablet may retry for as long as its key signs it in.
  database.write(request, caller, (state, tx) => {
    tablet = access.tablet_for(tx, caller)
    (id, dataset) = catalog.submit(edit state, edit tx, tablet, submission)
    http.json_of(201, Details(state, tablet.team_id, id, dataset))
  })
}
