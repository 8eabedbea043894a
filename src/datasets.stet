// The routes for a team's datasets.
import error
import json { Json }
import multipart
import server/http { Reply, Request, Response, SignedIn }
import server/store
import server/updates
import server/verbs { Verbs }
import ./access { Viewer }
import ./catalog
import ./dataset { Correction, Dataset, Submission }
import ./grid { Spacing }
import ./kamb { Circle }
import ./orientation { Kind }
import ./pages
import ./readings_file
import ./retries { Attempt }
import ./state { State, database }
import ./team { Name }

// This leaves 200 bytes for each row of the largest dataset. Take such a body as an `http.Later`,
// and read it in `request.compute`, or other teams have to wait while it's decoded.
pub const large_body = http.Options { max_body: 20_000_000, cpu: 2s }

pub fn add_routes(edit router: http.Router<Text>) {
  router.with(large_body, group => group.write("POST /teams/:team/datasets", upload))
  router.read("GET /teams/:team/datasets", list)
  router.read("GET /teams/:team/datasets/:id", show)
  router.write("PATCH /teams/:team/datasets/:id", correct)
  router.write("DELETE /teams/:team/datasets/:id", delete)
  router.stream("GET /teams/:team/datasets/:id/events", watch)
}

pub type Status = queued | running | done

pub data DatasetView is Json {
  id: Text,
  name: Text,
  kind: Kind,
  spacing: Int,
  reading_count: Int,
  coarse_grid: Bool,
  submitted_by: Text,
  submitted_at: Moment,
  status: Status,
  finished_at: Moment?,
}

pub fn view(state: State, team_id: Str, id: Str, dataset: Dataset) -> DatasetView {
  Dataset { name, kind, spacing, reading_count, fingerprint, submitted_by, submitted_at, .. } =
    dataset
  progress = state.contourings.get((team_id, fingerprint)) else panic("a dataset has a contouring")
  (status, finished_at): (Status, Moment?) = match progress {
    :queued => (:queued, none)
    :running => (:running, none)
    :done(at) => (:done, at)
  }

  DatasetView {
    id,
    name,
    kind,
    spacing,
    reading_count,
    coarse_grid: Circle { readings: reading_count }.is_coarse_at(spacing),
    submitted_by,
    submitted_at,
    status,
    finished_at,
  }
}

fn upload(
  caller: SignedIn<Text>,
  request: Request,
  team: Str,
  body: http.Later<multipart.Form>,
) -> Response {
  // Outsiders are turned away before any work is done on their file, even on a retry.
  _ = access.viewer_for(database.state(), caller, team)
  key = request.header("idempotency-key")
  (submission, attempt) = request.compute(() => read_form(body.read(), key))
  wants_page = pages.is_wanted_by(request)
  reply = retries.write_upload(request, caller, team, attempt, (state, tx, viewer) => {
    (id, dataset) = catalog.submit(edit state, edit tx, viewer.submitter(), submission)
    json.encode(view(state, team, id, dataset))
  })

  if wants_page { http.redirect("/teams/{team}/upload") } else { reply }
}

fn read_form(form: multipart.Form, key: Str?) -> (Submission, Attempt?) {
  name = error.check_field("name", Name.of(field(form, "name")), "must have 1 to 200 bytes")
  kind = error.check_field(
    "kind",
    Kind.from_name(field(form, "kind")),
    "must be bedding, joint or fold_axis",
  )
  spacing = error.check_field(
    "spacing",
    spacing_of(field(form, "spacing")),
    "must be a whole number from 1 to 90",
  )
  file = error.check_field("file", form.file("file"), "is needed")
  submission = Submission(name, kind, spacing, readings_file.parse(file.content, kind))
  attempt = key.map(sent => Attempt(sent, submission, file.content))
  (submission, attempt)
}

fn field(form: multipart.Form, name: Str) -> Str {
  error.check_field(name, form.fields.get(name), "is needed")
}

fn spacing_of(text: Str) -> Spacing? { Spacing.of(try text.to_int()) }

type PageSize = Int where 1 <= it <= 200
data Wanted is http.Query { from: Text = "", limit: PageSize = 50 }

data DatasetPage { datasets: List<DatasetView>, next: Text? }
DatasetPage is Json { writes_null = true }

fn list(caller: SignedIn<Text>, request: Request, team: Str, wanted: Wanted) -> DatasetPage {
  database.read(request, state => {
    page = newest(state, access.viewer_for(state, caller, team), wanted.from, wanted.limit)
    DatasetPage { datasets: page.items, next: page.next }
  })
}

pub fn newest(state: State, viewer: Viewer, cursor: Str, limit: Int) -> store.Page<DatasetView> {
  rows = state.datasets.all().under(viewer.team_id()).reversed()
  rows.page(cursor, limit, ((team_id, id), stored) => view(state, team_id, id, viewer.open(stored)))
}

fn show(caller: SignedIn<Text>, request: Request, team: Str, id: Str) -> DatasetView {
  database.read(request, state => details_for(state, caller, team, id))
}

pub fn details_for(state: State, caller: SignedIn<Text>, team: Str, id: Str) -> DatasetView {
  view(state, team, id, access.viewer_for(state, caller, team).dataset(state, id))
}

fn correct(
  caller: SignedIn<Text>,
  request: Request,
  team: Str,
  id: Str,
  body: http.Later<Correction>,
) -> Response {
  // Those who may not change it are turned away, whatever they sent, even on a retry.
  saved = database.state()
  _ = access.viewer_for(saved, caller, team).dataset_to_edit(saved, id)
  correction = body.read()
  database.write(request, caller, (state, tx) => {
    dataset =
      catalog.correct(edit state, edit tx, access.writer_for(state, tx, team), id, correction)
    http.json_of(200, view(state, team, id, dataset))
  })
}

fn delete(caller: SignedIn<Text>, request: Request, team: Str, id: Str) -> Response {
  retries.write(request, caller, team, retried_by: :member, (state, tx) => {
    catalog.delete(edit state, access.writer_for(state, tx, team), id)
    http.empty(204)
  })
}

// Sends a `changed` event at once, and again whenever the dataset or its status changes.
fn watch(caller: SignedIn<Text>, edit out: http.Stream, request: Request, team: Str, id: Str) {
  _ = version_for(database.state(), caller, team, id)

  // The stream ends if the dataset is deleted, or the watcher leaves the team.
  updates.notify_on_change(request, caller.id, edit out, () => {
    some(version_for(database.state(), caller, team, id)) catch error.Error { status: 404, .. } {
      none
    }
  })
}

// Comparing the values themselves would miss a change that's undone before the stream next looks.
pub fn version_for(state: State, caller: SignedIn<Text>, team: Str, id: Str) -> (Int, Status) {
  dataset = access.viewer_for(state, caller, team).dataset(state, id)
  (dataset.revision, view(state, team, id, dataset).status)
}
