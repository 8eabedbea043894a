// The routes for a team's datasets.
import error
import json { Json }
import multipart
import server/http { Request, Response, SignedIn }
import server/updates
import server/verbs { Verbs }
import ./access
import ./browser
import ./catalog
import ./dataset { Correction }
import ./details { Details, Status }
import ./retries
import ./state { State, database }
import ./upload_form

// This leaves 200 bytes for each row of the largest dataset. Take such a body as an `http.Later`,
// and read it in `request.compute`, or other teams have to wait while it's decoded.
pub const large_body = http.Options { max_body: 20_000_000, cpu: 2s }

const upload_route = "POST /teams/:team/datasets"
pub const browser_routes: List<Text> = [upload_route]

pub fn add_routes(edit router: http.Router<Text>) {
  router.with(large_body, group => group.write(upload_route, upload))
  router.read("GET /teams/:team/datasets", list)
  router.read("GET /teams/:team/datasets/:id", show)
  router.write("PATCH /teams/:team/datasets/:id", correct)
  router.write("DELETE /teams/:team/datasets/:id", delete)
  router.stream("GET /teams/:team/datasets/:id/events", watch)
}

fn upload(
  caller: SignedIn<Text>,
  request: Request,
  team: Str,
  body: http.Later<multipart.Form>,
) -> Response {
  // Outsiders are turned away before any work is done on their file, even on a retry.
  _ = access.viewer_for(database.state(), caller, team)
  (submission, attempt) = upload_form.read(request, body)
  wants_page = browser.wants_page(request)
  reply = retries.write_upload(request, caller, team, attempt, (state, tx, viewer) => {
    (id, dataset) = catalog.submit(edit state, edit tx, viewer.submitter(), submission)
    json.encode(Details(state, team, id, dataset))
  })

  if wants_page { http.redirect("/teams/{team}/upload") } else { reply }
}

type PageSize = Int where 1 <= it <= 200
data Wanted is http.Query { from: Text = "", limit: PageSize = 50 }

data DatasetPage { datasets: List<Details>, next: Text? }
DatasetPage is Json { writes_null = true }

fn list(caller: SignedIn<Text>, request: Request, team: Str, wanted: Wanted) -> DatasetPage {
  database.read(request, state => {
    page = details.newest(state, access.viewer_for(state, caller, team), wanted.from, wanted.limit)
    DatasetPage { datasets: page.items, next: page.next }
  })
}

fn show(caller: SignedIn<Text>, request: Request, team: Str, id: Str) -> Details {
  database.read(request, state => details_for(state, caller, team, id))
}

pub fn details_for(state: State, caller: SignedIn<Text>, team: Str, id: Str) -> Details {
  Details(state, team, id, access.viewer_for(state, caller, team).dataset(state, id))
}

fn correct(
  caller: SignedIn<Text>,
  request: Request,
  team: Str,
  id: Str,
  body: http.Later<Correction>,
) -> Response {
  // Those who may not change it are turned away, whatever they sent, even on a retry.
  saved = database.state()
  _ = access.viewer_for(saved, caller, team).dataset_to_edit(saved, id)
  correction = body.read()
  database.write(request, caller, (state, tx) => {
    dataset =
      catalog.correct(edit state, edit tx, access.writer_for(state, tx, team), id, correction)
    http.json_of(200, Details(state, team, id, dataset))
  })
}

fn delete(caller: SignedIn<Text>, request: Request, team: Str, id: Str) -> Response {
  retries.write(request, caller, team, retried_by: :member, (state, tx) => {
    catalog.delete(edit state, access.writer_for(state, tx, team), id)
    http.empty(204)
  })
}

// Sends a `changed` event at once, and again whenever the dataset or its status changes.
fn watch(caller: SignedIn<Text>, edit out: http.Stream, request: Request, team: Str, id: Str) {
  _ = version_for(database.state(), caller, team, id)

  // The stream ends if the dataset is deleted, or the watcher leaves the team.
  updates.notify_on_change(request, caller.id, edit out, () => {
    some(version_for(database.state(), caller, team, id)) catch error.Error { status: 404, .. } {
      none
    }
  })
}

// Comparing the values themselves would miss a change that's undone before the stream next looks.
pub fn version_for(state: State, caller: SignedIn<Text>, team: Str, id: Str) -> (Int, Status) {
  dataset = access.viewer_for(state, caller, team).dataset(state, id)
  (dataset.revision, Details(state, team, id, dataset).status)
}
