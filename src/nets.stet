// The routes that draw a finished result as a contoured net.
import error
import json { Json }
import server/http { Request, Response, SignedIn }
import server/verbs { Verbs }
import ./access { Viewer }
import ./contours { Contours }
import ./interval { Interval }
import ./outline { Line }
import ./picture { Net }
import ./state { State, database }

const picture_route = "GET /teams/:team/datasets/:id/net.svg"
pub const browser_routes: List<Text> = [picture_route]

pub fn add_routes(edit router: http.Router<Text>) {
  router.read("GET /teams/:team/datasets/:id/contours", show_lines)
  router.read(picture_route, show_picture)
}

// Options are kept as they were written, and judged once the caller and the datasets have been.
// Only one that's sent twice is refused sooner, by the library.
pub data LineOptions is http.Query { interval: Text = "" }
pub data Options is http.Query { interval: Text = "", dots: Text = "", beside: Text = "" }

// Returns whether to plot each reading, or fails with 400.
pub fn Options.read_dots(self) -> Bool {
  error.check(@dots == "" or @dots == "1", "dots must be 1, or empty")
  @dots == "1"
}

data LevelLines is Json { sigmas: Int, count: F64, lines: List<Line> }
data NetLines is Json { interval: Int, levels: List<LevelLines> }

fn show_lines(
  caller: SignedIn<Text>,
  request: Request,
  team: Str,
  id: Str,
  options: LineOptions,
) -> Response {
  database.read(request, state => lines_for(state, caller, team, id, options))
}

pub fn lines_for(
  state: State,
  caller: SignedIn<Text>,
  team: Str,
  id: Str,
  options: LineOptions,
) -> Response {
  (_, found) = access.viewer_for(state, caller, team).contoured(state, id)
  lines_reply(found, options)
}

// This and `picture_reply` take no State, and their claims keep the proofs in privacy.stet from
// having to look inside them.
fn lines_reply(found: Contours, options: LineOptions) -> Response {
  claim if succeeds { result.status == 200 }

  chosen = interval.choose(options.interval, found.levels.size)
  levels = outline.outlines(found, chosen).map(traced => LevelLines {
    sigmas: traced.level.sigmas,
    count: traced.level.count.to_float(),
    lines: traced.lines,
  })

  http.json_of(200, NetLines { interval: chosen, levels })
}

fn show_picture(
  caller: SignedIn<Text>,
  request: Request,
  team: Str,
  id: Str,
  options: Options,
) -> Response {
  database.read(request, state => picture_for(state, caller, team, id, options))
}

pub fn picture_for(
  state: State,
  caller: SignedIn<Text>,
  team: Str,
  id: Str,
  options: Options,
) -> Response {
  viewer = access.viewer_for(state, caller, team)
  var nets = nets_of(state, viewer, id, options)
  if options.read_dots() {
    nets[0].dotted = viewer.readings(state, id)
    if nets.size > 1 { nets[1].dotted = viewer.readings(state, options.beside) }
  }

  picture_reply(nets, options)
}

// Returns the dataset's net, and any that's beside it, without their dots.
pub fn nets_of(state: State, viewer: Viewer, id: Str, options: Options) -> List<Net> {
  left = net_of(state, viewer, id)
  if options.beside.is_empty() { [left] } else { [left, net_of(state, viewer, options.beside)] }
}

fn net_of(state: State, viewer: Viewer, id: Str) -> Net {
  (dataset, found) = viewer.contoured(state, id)
  Net { dataset, found, dotted: [] }
}

pub fn shared_interval(nets: [Net], options: Options) -> Interval {
  claim if succeeds {
    every net in nets { net.found.levels.size / result <= 40 }
  }

  interval.choose(options.interval, picture.highest(nets).levels.size)
}

fn picture_reply(nets: [Net], options: Options) -> Response {
  claim if succeeds { result.status == 200 }

  http.bytes(200, "image/svg+xml", picture.draw(nets, shared_interval(nets, options)).into_bytes())
}
