// The routes that draw a finished result as a contoured net.
import json { Json }
import server/http { Request, Response, SignedIn }
import server/verbs { Verbs }
import ./access
import ./contours { Contours }
import ./interval
import ./outline { Line }
import ./state { State, database }

pub fn add_routes(edit router: http.Router<Text>) {
  router.read("GET /teams/:team/datasets/:id/contours", show_lines)
}

// Options are kept as they were written, and judged once the caller and the datasets have been.
pub data LineOptions is http.Query { interval: Text = "" }

data LevelLines is Json { sigmas: Int, count: F64, lines: List<Line> }
data NetLines is Json { interval: Int, levels: List<LevelLines> }

fn show_lines(
  caller: SignedIn<Text>,
  request: Request,
  team: Str,
  id: Str,
  options: LineOptions,
) -> Response {
  database.read(request, state => lines_for(state, caller, team, id, options))
}

pub fn lines_for(
  state: State,
  caller: SignedIn<Text>,
  team: Str,
  id: Str,
  options: LineOptions,
) -> Response {
  (_, found) = access.viewer_for(state, caller, team).contoured(state, id)
  lines_reply(found, options)
}

fn lines_reply(found: Contours, options: LineOptions) -> Response {
  chosen = interval.choose(options.interval, found.levels.size)
  levels = outline.outlines(found, chosen).map(traced => LevelLines {
    sigmas: traced.level.sigmas,
    count: traced.level.count.to_float(),
    lines: traced.lines,
  })

  http.json_of(200, NetLines { interval: chosen, levels })
}
