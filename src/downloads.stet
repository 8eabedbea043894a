// The routes that send a dataset's nodes, levels and readings as spreadsheets.
import csv
import server/http { Request, Response, SignedIn }
import server/sheets
import server/verbs { Verbs }
import ./access
import ./contours { Contours }
import ./orientation { Reading }
import ./state { database }

pub fn add_routes(edit router: http.Router<Text>) {
  router.read("GET /teams/:team/datasets/:id/grid.csv", download_grid)
  router.read("GET /teams/:team/datasets/:id/levels.csv", download_levels)
  router.read("GET /teams/:team/datasets/:id/readings.csv", download_readings)
}

fn download_grid(caller: SignedIn<Text>, request: Request, team: Str, id: Str) -> Response {
  database.read(request, state => {
    (dataset, found) = access.viewer_for(state, caller, team).contoured(state, id)
    sheets.download("{dataset.name} grid.csv", grid_sheet(found))
  })
}

fn download_levels(caller: SignedIn<Text>, request: Request, team: Str, id: Str) -> Response {
  database.read(request, state => {
    (dataset, found) = access.viewer_for(state, caller, team).contoured(state, id)
    sheets.download("{dataset.name} levels.csv", levels_sheet(found))
  })
}

fn download_readings(caller: SignedIn<Text>, request: Request, team: Str, id: Str) -> Response {
  database.read(request, state => {
    viewer = access.viewer_for(state, caller, team)
    name = viewer.dataset(state, id).name
    sheets.download("{name} readings.csv", readings_sheet(viewer.readings(state, id)))
  })
}

// Every other cell is a number of ours, so there's nothing that a spreadsheet could run. A writer
// for people would quote each row that has a minus sign.
fn sheet_with(headings: [Text]) -> csv.Writer {
  var sheet = csv.Writer.for_programs(',')
  sheet.write_row(headings)
  sheet
}

// `level` is the highest contour that the node reaches, in sigmas, or 0 if it's below them all.
fn grid_sheet(found: Contours) -> csv.Writer {
  var sheet = sheet_with(["trend", "plunge", "x", "y", "count", "sigmas", "level"])
  for node in found.nodes {
    (x, y) = node.axis.on_net()
    sheet.write_row([
      short(node.axis.trend.text()),
      short(node.axis.plunge.text()),
      six_places(x),
      six_places(y),
      "{node.count}",
      six_places(found.in_sigmas(node.count)),
      "{found.circle.whole_sigmas(node.count)}",
    ])
  }

  sheet
}

fn levels_sheet(found: Contours) -> csv.Writer {
  var sheet = sheet_with(["level", "count"])
  for level in found.levels {
    sheet.write_row(["{level.sigmas}", six_places(level.count.to_float())])
  }

  sheet
}

// This can be uploaded again, as to try another spacing.
fn readings_sheet(readings: [Reading]) -> csv.Writer {
  var sheet = sheet_with(["dip_direction", "dip"])
  for reading in readings {
    sheet.write_row([short(reading.dip_direction.text()), short(reading.dip.text())])
  }

  sheet
}

fn short(number: Str) -> Text { number.without_trailing_zeros() }

fn six_places(number: F64) -> Text {
  digits = short(number.to_fixed(6))
  if digits == "-0" { "0" } else { digits }
}
