// The routes that send a dataset's nodes, levels and readings as spreadsheets.
import csv
import server/http { Request, Response, SignedIn }
import server/sheets
import server/verbs { Verbs }
import ./access
import ./contours { Contours }
import ./dataset { Dataset }
import ./orientation { Reading }
import ./state { State, database }

const grid_route = "GET /teams/:team/datasets/:id/grid.csv"
const levels_route = "GET /teams/:team/datasets/:id/levels.csv"
const readings_route = "GET /teams/:team/datasets/:id/readings.csv"
pub const browser_routes: List<Text> = [grid_route, levels_route, readings_route]

pub fn add_routes(edit router: http.Router<Text>) {
  router.read(grid_route, download_grid)
  router.read(levels_route, download_levels)
  router.read(readings_route, download_readings)
}

fn download_grid(caller: SignedIn<Text>, request: Request, team: Str, id: Str) -> Response {
  database.read(request, state => grid_for(state, caller, team, id))
}

pub fn grid_for(state: State, caller: SignedIn<Text>, team: Str, id: Str) -> Response {
  (dataset, found) = access.viewer_for(state, caller, team).contoured(state, id)
  grid_sheet(dataset, found)
}

fn download_levels(caller: SignedIn<Text>, request: Request, team: Str, id: Str) -> Response {
  database.read(request, state => levels_for(state, caller, team, id))
}

pub fn levels_for(state: State, caller: SignedIn<Text>, team: Str, id: Str) -> Response {
  (dataset, found) = access.viewer_for(state, caller, team).contoured(state, id)
  levels_sheet(dataset, found)
}

fn download_readings(caller: SignedIn<Text>, request: Request, team: Str, id: Str) -> Response {
  database.read(request, state => readings_for(state, caller, team, id))
}

pub fn readings_for(state: State, caller: SignedIn<Text>, team: Str, id: Str) -> Response {
  viewer = access.viewer_for(state, caller, team)
  readings_sheet(viewer.dataset(state, id), viewer.readings(state, id))
}

// Every other cell is a number of ours, so there's nothing that a spreadsheet could run. A writer
// for people would quote each row that has a minus sign.
fn sheet_with(headings: [Text]) -> csv.Writer {
  var sheet = csv.Writer.for_programs(',')
  sheet.write_row(headings)
  sheet
}

// These three take no State, and their claims keep the proofs in privacy.stet from having to look
// inside them.

// `level` is the highest contour that the node reaches, in sigmas, or 0 if it's below them all.
fn grid_sheet(dataset: Dataset, found: Contours) -> Response {
  claim result.status == 200

  var sheet = sheet_with(["trend", "plunge", "x", "y", "count", "sigmas", "level"])
  for node in found.nodes {
    (x, y) = node.axis.on_net()
    sheet.write_row([
      short(node.axis.trend.text()),
      short(node.axis.plunge.text()),
      six_places(x),
      six_places(y),
      "{node.count}",
      six_places(found.in_sigmas(node.count)),
      "{found.circle.whole_sigmas(node.count)}",
    ])
  }

  sheets.download("{dataset.name} grid.csv", sheet)
}

fn levels_sheet(dataset: Dataset, found: Contours) -> Response {
  claim result.status == 200

  var sheet = sheet_with(["level", "count"])
  for level in found.levels {
    sheet.write_row(["{level.sigmas}", six_places(level.count.to_float())])
  }

  sheets.download("{dataset.name} levels.csv", sheet)
}

// It has the headings that an upload needs.
fn readings_sheet(dataset: Dataset, readings: [Reading]) -> Response {
  claim result.status == 200

  var sheet = sheet_with(["dip_direction", "dip"])
  for reading in readings {
    sheet.write_row([short(reading.dip_direction.text()), short(reading.dip.text())])
  }

  sheets.download("{dataset.name} readings.csv", sheet)
}

fn short(number: Str) -> Text { number.without_trailing_zeros() }

fn six_places(number: F64) -> Text {
  digits = short(number.to_fixed(6))
  if digits == "-0" { "0" } else { digits }
}
