// The routes that show finished contourings.
import error
import format
import json { Json }
import server/http { Request, Response, SignedIn }
import server/verbs { Verbs }
import ./access
import ./contours { Contours }
import ./dataset { Dataset }
import ./orientation { Axis, Coordinate, Degrees, Kind }
import ./state { State, database }

pub fn add_routes(edit router: http.Router<Text>) {
  router.read("GET /teams/:team/datasets/:id/result", show)
  router.read("GET /teams/:team/datasets/:id/compare/:other", compare)
}

data Parameters is Json {
  reading_count: Int,
  spacing: Int,
  area_fraction: F64,
  radius_degrees: F64,
  expected_count: F64,
  sigma: F64,
  coarse_grid: Bool,
}

fn parameters_of(found: Contours) -> Parameters {
  Parameters {
    reading_count: found.circle.readings,
    spacing: found.spacing,
    area_fraction: found.circle.area().to_float(),
    radius_degrees: found.circle.radius_degrees(),
    expected_count: found.circle.expected().to_float(),
    sigma: found.circle.sigma().to_float(),
    coarse_grid: found.circle.is_coarse_at(found.spacing),
  }
}

data LevelView is Json { sigmas: Int, count: F64 }
data Summary is Json { name: Text, kind: Kind, parameters: Parameters, levels: List<LevelView> }

fn summary_of(dataset: Dataset, found: Contours) -> Summary {
  Summary {
    name: dataset.name,
    kind: dataset.kind,
    parameters: parameters_of(found),
    levels: found.levels.map(level => LevelView {
      sigmas: level.sigmas,
      count: level.count.to_float(),
    }),
  }
}

// Where a node is on the hemisphere, and on an equal-area net of radius 1.
data Place is Json { trend: Degrees, plunge: Degrees, x: Coordinate, y: Coordinate }

fn place_of(axis: Axis) -> Place {
  (x, y) = orientation.to_point(axis.on_net())
  Place { trend: axis.trend, plunge: axis.plunge, x, y }
}

data NodeView is Json { place: format.Flat<Place>, count: Int }
data ResultView is Json { summary: format.Flat<Summary>, nodes: List<NodeView> }

fn show(caller: SignedIn<Text>, request: Request, team: Str, id: Str) -> Response {
  database.read(request, state => result_for(state, caller, team, id))
}

pub fn result_for(state: State, caller: SignedIn<Text>, team: Str, id: Str) -> Response {
  (dataset, found) = access.viewer_for(state, caller, team).contoured(state, id)
  nodes =
    found.nodes.map(node => NodeView { place: format.Flat(place_of(node.axis)), count: node.count })

  http.json_of(200, ResultView { summary: format.Flat(summary_of(dataset, found)), nodes })
}

// `difference` is the left less the right, in sigmas.
data NodePair is Json { place: format.Flat<Place>, left: Density, right: Density, difference: F64 }
data Density is Json { count: Int, sigmas: F64 }
data Comparison is Json { left: Summary, right: Summary, nodes: List<NodePair> }

fn compare(caller: SignedIn<Text>, request: Request, team: Str, id: Str, other: Str) -> Response {
  database.read(request, state => comparison_for(state, caller, team, id, other))
}

pub fn comparison_for(
  state: State,
  caller: SignedIn<Text>,
  team: Str,
  id: Str,
  other: Str,
) -> Response {
  viewer = access.viewer_for(state, caller, team)
  (left_dataset, left) = viewer.contoured(state, id)
  (right_dataset, right) = viewer.contoured(state, other)
  comparison_of(left_dataset, left, right_dataset, right)
}

fn comparison_of(
  left_dataset: Dataset,
  left: Contours,
  right_dataset: Dataset,
  right: Contours,
) -> Response {
  claim succeeds == (left.spacing == right.spacing)

  if left.spacing != right.spacing {
    fail error.conflict(
      "the spacings are {left.spacing} and {right.spacing}, so the nodes don't line up",
      code: "different_spacing",
    )
  }

  http.json_of(200, Comparison {
    left: summary_of(left_dataset, left),
    right: summary_of(right_dataset, right),
    nodes: pair_nodes(left, right),
  })
}

fn pair_nodes(left: Contours, right: Contours) -> List<NodePair> {
  require left.nodes.map(node => node.axis) == right.nodes.map(node => node.axis)

  List.filled_by(left.nodes.size, i => {
    (on_left, on_right) = (density_at(left, i), density_at(right, i))
    NodePair {
      place: format.Flat(place_of(left.nodes[i].axis)),
      left: on_left,
      right: on_right,
      difference: on_left.sigmas - on_right.sigmas,
    }
  })
}

fn density_at(found: Contours, node_index: Int) -> Density {
  count = found.nodes[node_index].count
  Density { count, sigmas: found.in_sigmas(count) }
}
