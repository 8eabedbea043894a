// Proves that what a member is sent about a dataset doesn't depend on another team's rows. Nothing
// calls this code.
import error
import server/http { Response, SignedIn }
import server/private_rows { Private }
import ./access
import ./contours { Contours }
import ./dataset { Dataset, Progress }
import ./datasets
import ./downloads
import ./nets { LineOptions, Options }
import ./orientation { Reading }
import ./results
import ./state { Key, State }

// A GET of /teams/:team/datasets/:id, or of a path below it.
pub data Get { caller: SignedIn<Text>, team: Text, id: Text }

// A new value for one row of the four tables that a dataset is kept in. None removes the row. These
// proofs leave out receipts, which only a retry of an upload reads, and the teams themselves.
pub type Row =
  | dataset(Private<Dataset>?)
  | readings(Private<List<Reading>>?)
  | contouring(Progress?)
  | result(Private<Contours>?)

fn set_row(edit state: State, key: Key, row: Row) {
  match row {
    :dataset(some(value)) => state.datasets.put(key, value)
    :dataset(none) => state.datasets.remove(key)
    :readings(some(value)) => state.readings.put(key, value)
    :readings(none) => state.readings.remove(key)
    :contouring(some(value)) => state.contourings.put(key, value)
    :contouring(none) => state.contourings.remove(key)
    :result(some(value)) => state.results.put(key, value)
    :result(none) => state.results.remove(key)
  }
}

type Outcome<T> = replied(T) | refused(error.Error)

inline fn outcome_of<T: Copy + Owned>(
  state: State,
  reply: fn(State) -> T fails error.Error,
) -> Outcome<T> {
  :replied(reply(state) catch refusal { return :refused(refusal) })
}

// Says that setting a team's row makes no difference to the reply or the refusal, unless the caller
// is in that team and its id is in the path.
inline fn ignores<T: Copy + Owned>(
  edit state: State,
  get: Get,
  key: Key,
  row: Row,
  reply: fn(State) -> T fails error.Error,
) -> ProofOnly<Bool> fails nothing {
  if key.0 == get.team and state.role(get.team, get.caller.id) is not none {
    return proof_only(true)
  }

  before = outcome_of(state, reply)
  set_row(edit state, key, row)
  after = outcome_of(state, reply)
  proof_only(identical(before, after))
}

// There's one of these for each such route, so add one for a new route.

pub fn hidden_from_details(edit state: State, get: Get, key: Key, row: Row) -> ProofOnly<Bool> {
  claim result

  ignores(edit state, get, key, row, now => datasets.details_for(now, get.caller, get.team, get.id))
}

pub fn hidden_from_events(edit state: State, get: Get, key: Key, row: Row) -> ProofOnly<Bool> {
  claim result

  ignores(edit state, get, key, row, now => datasets.version_for(now, get.caller, get.team, get.id))
}

pub fn hidden_from_result(edit state: State, get: Get, key: Key, row: Row) -> ProofOnly<Bool> {
  claim result

  ignores(edit state, get, key, row, now => results.result_for(now, get.caller, get.team, get.id))
}

pub fn hidden_from_comparison(
  edit state: State,
  get: Get,
  other: Str,
  key: Key,
  row: Row,
) -> ProofOnly<Bool> {
  claim result

  ignores(
    edit state,
    get,
    key,
    row,
    now => results.comparison_for(now, get.caller, get.team, get.id, other),
  )
}

pub fn hidden_from_grid(edit state: State, get: Get, key: Key, row: Row) -> ProofOnly<Bool> {
  claim result

  ignores(edit state, get, key, row, now => downloads.grid_for(now, get.caller, get.team, get.id))
}

pub fn hidden_from_levels(edit state: State, get: Get, key: Key, row: Row) -> ProofOnly<Bool> {
  claim result

  ignores(edit state, get, key, row, now => downloads.levels_for(now, get.caller, get.team, get.id))
}

pub fn hidden_from_readings(edit state: State, get: Get, key: Key, row: Row) -> ProofOnly<Bool> {
  claim result

  ignores(
    edit state,
    get,
    key,
    row,
    now => downloads.readings_for(now, get.caller, get.team, get.id),
  )
}

pub fn hidden_from_lines(
  edit state: State,
  get: Get,
  options: LineOptions,
  key: Key,
  row: Row,
) -> ProofOnly<Bool> {
  claim result

  ignores(
    edit state,
    get,
    key,
    row,
    now => nets.lines_for(now, get.caller, get.team, get.id, options),
  )
}

pub fn hidden_from_picture(
  edit state: State,
  get: Get,
  options: Options,
  key: Key,
  row: Row,
) -> ProofOnly<Bool> {
  claim result

  ignores(
    edit state,
    get,
    key,
    row,
    now => nets.picture_for(now, get.caller, get.team, get.id, options),
  )
}

// This leaves out the page's list of datasets to choose from, since a proof can't follow a walk.
pub fn hidden_from_view(
  edit state: State,
  get: Get,
  options: Options,
  key: Key,
  row: Row,
) -> ProofOnly<Bool> {
  claim result

  ignores(
    edit state,
    get,
    key,
    row,
    now => nets.nets_of(now, access.viewer_for(now, get.caller, get.team), get.id, options),
  )
}
