// Who may do what. Handlers look inside a team's rows only through these functions, and don't test
// the caller themselves.
import error
import settings
import server/api_keys
import server/http
import server/jobs
import server/private_rows { Private, Reader }
import server/saved_state { Tx }
import ./contours { Contours }
import ./dataset { Dataset }
import ./orientation { Reading }
import ./state { State }
import ./tally { Source }
import ./team { Role }
import ./team_code { TeamCode }
import ./validity { inside, is_own_result, is_valid }
import ./workers { Ticket }

// A member of a team. Its reader is private, so that handlers can't read a row themselves.
pub check Viewer { reader: Reader, pub readonly user_id: Text, role: Role }

// Someone else's team gets 404, as if it didn't exist.
pub fn viewer_for(state: State, caller: http.SignedIn<Text>, team_id: Str) -> Viewer {
  claim if succeeds { state.role(result.reader.owner, caller.id) == result.role }

  role = error.found(state.role(team_id, caller.id))
  Viewer { reader: private_rows.read_as(team_id), user_id: caller.id, role }
}

// The same, for whoever a change is made for.
pub fn writer_for(state: State, tx: Tx, team_id: Str) -> Viewer {
  claim if succeeds { state.role(result.reader.owner, tx.user_id) == result.role }

  role = error.found(state.role(team_id, tx.user_id))
  Viewer { reader: private_rows.read_as(team_id), user_id: tx.user_id, role }
}

pub fn Viewer.team_id(self) -> Str { @reader.owner }

pub fn Viewer.require_lead(self) {
  if @role is not :lead {
    fail error.forbidden("only a lead may do this", code: "not_a_lead")
  }
}

// For what members may do to themselves or their own work, and leads to anyone's.
pub fn Viewer.require_self_or_lead(self, user_id: Str) {
  if @user_id != user_id { @require_lead() }
}

// What someone has to be in a team, to be sent the reply to their write again.
pub type Standing =
  | member
  | lead
  | lead_or_self(Str)    // a lead, or the member who has this id
  | lead_or_leaver(Str)  // the same, even if that member has left

pub fn has_standing(
  state: State,
  caller: http.SignedIn<Text>,
  team_id: Str,
  standing: Standing,
) -> Bool {
  role = state.role(team_id, caller.id)
  match standing {
    :member => role is not none
    :lead => role is some(:lead)
    :lead_or_self(id) => role is some(:lead) or (role is not none and id == caller.id)
    :lead_or_leaver(id) => role is some(:lead) or id == caller.id
  }
}

// Looks inside a row that was found under the viewer's team.
pub fn Viewer.open<T: Copy>(self, stored: Private<T>) -> T {
  claim stored.owner == @reader.owner

  stored.read(@reader) else panic("a row belongs to the team that it's keyed by")
}

pub fn Viewer.dataset(self, state: State, id: Str) -> Dataset {
  @open(error.found(state.datasets.get((@team_id(), id))))
}

pub spec fn Viewer.may_edit(self, dataset: Dataset) -> Bool {
  dataset.submitted_by == @user_id or @role is :lead
}

// Returns a dataset that the viewer may change or delete.
pub fn Viewer.dataset_to_edit(self, state: State, id: Str) -> Dataset {
  dataset = @dataset(state, id)
  @require_self_or_lead(dataset.submitted_by)
  dataset
}

pub fn Viewer.readings(self, state: State, id: Str) -> List<Reading> {
  @open(error.found(state.readings.get((@team_id(), id))))
}

pub fn Viewer.contoured(self, state: State, id: Str) -> (Dataset, Contours) {
  // Every route that shows a result gets it here, with the dataset that was asked for.
  spec key = (@team_id(), id)
  claim if succeeds { inside(state.datasets.row(key)) == some(result.0) }
  claim if succeeds {
    identical(inside(state.results.row((key.0, result.0.fingerprint))), some(result.1))
  }

  claim if succeeds and is_valid(state) {
    inside(state.readings.row(key)) is some(readings)
      and is_own_result(result.1, result.0, readings)
  }

  // It's only refused if there's no such dataset, or no result yet.
  claim if inside(state.datasets.row(key)) is some(asked)
      and state.results.row((key.0, asked.fingerprint)) is not none {
    succeeds
  }

  dataset = @dataset(state, id)
  stored = state.results.get((@team_id(), dataset.fingerprint))
    else fail error.conflict("the dataset hasn't been contoured yet", code: "not_finished")
  (dataset, @open(stored))
}

// Someone who may found a team.
pub check Founder {}

pub fn founder_for(sent_code: Str?) -> Founder {
  claim succeeds == (TeamCode.admits(sent: sent_code) returned true)

  if not settings.Given<TeamCode>.get().admits(sent_code) {
    fail error.forbidden("founding a team needs this server's team code", code: "wrong_team_code")
  }

  Founder {}
}

// Someone who may add datasets to a team.
pub check Submitter { pub readonly team_id: Text }

pub fn Viewer.submitter(self) -> Submitter { Submitter { team_id: @team_id() } }

// A tablet gets no Viewer, so it can't read anything.
pub fn tablet_for(tx: Tx, caller: http.SignedIn<Text>) -> Submitter {
  Submitter { team_id: api_keys.team_of(tx.members, caller) else fail error.forbidden() }
}

// Returns what a job has to contour, or none if no dataset needs it any more.
pub fn input_for(state: State, job: jobs.Job<Ticket>) -> Source? {
  Ticket { team_id, fingerprint } = job.value
  key = try state.datasets
    .all_with_key(it => it.contouring, (team_id, fingerprint))
    .limit(1)
    .keys()
    .first()
  reader = private_rows.read_as(team_id)
  dataset = state.datasets.get(key)?.read(reader) else panic("it's the team's own")
  readings = state.readings.get(key)?.read(reader) else panic("a dataset has readings")
  Source { readings, kind: dataset.kind, spacing: dataset.spacing }
}
