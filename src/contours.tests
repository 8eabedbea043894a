import ./model
import ./orientation { Kind, Reading }

fn contour(readings: [Reading], kind: Kind, spacing: Spacing) -> Contours {
  circle = Circle { readings: readings.size }
  axes = readings.map(reading => reading.axis(kind).normalized().vector())
  Contours(circle, spacing, count_nodes(circle, axes, grid.nodes(spacing)))
}

test "beds that dip east have their poles in the west" {
  found = contour(List.filled(91, Reading { dip_direction: 90, dip: 30 }), :bedding, 30)

  // The circle's radius is 24.5 degrees, and the pole's neighbors on its ring are 22.1 away.
  expect found.nodes.filter(node => node.count > 0) == [
    Node { axis: Axis { trend: 225, plunge: 60 }, count: 91 },
    Node { axis: Axis { trend: 270, plunge: 60 }, count: 91 },
    Node { axis: Axis { trend: 315, plunge: 60 }, count: 91 },
  ]
  expect found.levels.size == 33 and found.in_sigmas(91).to_fixed(2) == "33.33"
}

test "a grid that misses every reading has no levels" {
  found = contour(List.filled(500, Reading { dip_direction: 45, dip: 45 }), :joint, 90)
  expect found.peak() == 0 and found.levels.is_empty()
}

// Multiples of 15 degrees often fall exactly on an edge.
type Bearing = Int where 0 <= it <= 24
type Slope = Int where 0 <= it <= 6
type Coarse = Int where 10 <= it <= 90

test "counts match the plain model" (
  first: (Bearing, Slope),
  rest: List<(Bearing, Slope)>,
  kind: Kind,
  spacing: Coarse,
) {
  pairs = ([first] + rest).map(((bearing, slope)) => (F64(bearing * 15), F64(slope * 15)))
  readings =
    pairs.map(((direction, dip)) => Reading.of_degrees(direction, dip) else panic("in range"))
  for node in contour(readings, kind, spacing).nodes {
    (trend, plunge) = (F64(node.axis.trend.units) / 1e6, F64(node.axis.plunge.units) / 1e6)
    expect node.count == model.count(pairs, kind is not :fold_axis, trend, plunge)
  }
}
