// The routes that show finished contourings.
import format
import json { Json }
import server/http { Request, Response, SignedIn }
import server/verbs { Verbs }
import ./access
import ./contours { Contours }
import ./orientation { Axis, Degrees }
import ./state { database }

pub fn add_routes(edit router: http.Router<Text>) {
  router.read("GET /teams/:team/datasets/:id/result", show)
}

data Parameters is Json {
  reading_count: Int,
  spacing: Int,
  area_fraction: F64,
  radius_degrees: F64,
  expected_count: F64,
  sigma: F64,
}

fn parameters_of(found: Contours) -> Parameters {
  Parameters {
    reading_count: found.circle.readings,
    spacing: found.spacing,
    area_fraction: found.circle.area().to_float(),
    radius_degrees: found.circle.radius_degrees(),
    expected_count: found.circle.expected().to_float(),
    sigma: found.circle.sigma().to_float(),
  }
}

data LevelView is Json { sigmas: Int, count: F64 }

fn levels_of(found: Contours) -> List<LevelView> {
  found.levels.map(level => LevelView { sigmas: level.sigmas, count: level.count.to_float() })
}

// Where a node is on the hemisphere, and on an equal-area net of radius 1.
data Place is Json { trend: Degrees, plunge: Degrees, x: Coordinate, y: Coordinate }
type Coordinate = Decimal(6)

fn place_of(axis: Axis) -> Place {
  (x, y) = axis.on_net()
  Place { trend: axis.trend, plunge: axis.plunge, x: coordinate(x), y: coordinate(y) }
}

fn coordinate(exact: F64) -> Coordinate {
  Coordinate.from_float(exact, :half_even) else panic("it's from -1 to 1")
}

data NodeView is Json { place: format.Flat<Place>, count: Int }
data ResultView is Json { parameters: Parameters, levels: List<LevelView>, nodes: List<NodeView> }

fn show(caller: SignedIn<Text>, request: Request, team: Str, id: Str) -> Response {
  database.read(request, state => {
    found = access.viewer_for(state, caller, team).contours(state, id)
    http.json_of(200, ResultView {
      parameters: parameters_of(found),
      levels: levels_of(found),
      nodes: found.nodes.map(node => NodeView {
        place: format.Flat(place_of(node.axis)),
        count: node.count,
      }),
    })
  })
}
