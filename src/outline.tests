import random
import ./grid { Spacing }
import ./kamb { Circle }
import ./plane { Spot }

// Repeats `counts` over a grid, with the same count at both ends of each horizontal axis.
fn result_with(counts: [Int], spacing: Spacing, readings: Int = 9) -> Contours {
  axes = grid.nodes(spacing)
  half_rim = axes.count(axis => axis.plunge == 0) / 2
  nodes = List.filled_by(axes.size, i => {
    turn = if i < 2 * half_rim { i % half_rim } else { i - half_rim }
    Node { axis: axes[i], count: counts[turn % counts.size] }
  })

  Contours(Circle { readings }, spacing, nodes)
}

// The counts are for north and south, east and west, and the center. Sigma is 1.5.
fn lines_at(sigmas: Int, counts: [Int]) -> List<Line> {
  outlines(result_with(counts, 90), 1)[sigmas - 1].lines
}

test "a peak has a closed line, which shrinks to a point at its own level" {
  expect lines_at(3, [0, 0, 9]) == [[(0, 0.5), (0.5, 0), (0, -0.5), (-0.5, 0), (0, 0.5)]]
  expect lines_at(6, [0, 0, 9]) == [[(0, 0), (0, 0)]]
}

test "a line ends on the rim's true circle, at its share of the arc" {
  expect lines_at(2, [0, 9, 0]) == [
    [(0.5, -0.866025), (0.333333, 0), (0.5, 0.866025)],
    [(-0.5, 0.866025), (-0.333333, 0), (-0.5, -0.866025)],
  ]
}

test "a level that every node reaches has no lines, even if some are exactly at it" {
  expect lines_at(2, [3, 9, 3]).is_empty()
}

test "a line that touches the rim has a point directly opposite" {
  // All that's below level 2 is the inner ring's northern node. North and south are exactly at it.
  found = result_with([3, 9, 9, 9, 0, 9, 9, 9, 9], 60)
  lines = outlines(found, 1)[1].lines
  expect lines.size == 2 and lines[0].has((0, 1)) and lines[1] == [(0, -1), (0, -1)]
}

type Few = Int where 0 <= it <= 9
type Coarse = Int where 15 <= it <= 90

// With 9 or 18 readings, many nodes are exactly at a level. With 100,000, many are just over one.
table Sample | readings: Int {
  nine       | 9
  ten        | 10
  eighteen   | 18
  largest    | 100_000
}

fn spot_of(point: Point) -> Spot { (F64(point.0.units) / 1e6, F64(point.1.units) / 1e6) }

// A rim's arc is replaced by a detour outside the net, which encloses the same nodes.
fn polygon_of(steps: [Step]) -> List<Spot> {
  var polygon = List<Spot>(), from = spot_of(steps[steps.size - 1].to)
  for step in steps {
    to = spot_of(step.to)
    if step.is_along_rim {
      polygon.extend([(2.0 * from.0, 2.0 * from.1), (2.0 * to.0, 2.0 * to.1)])
    }

    polygon.push(to)
    from = to
  }

  polygon
}

fn expect_nodes_on_right_sides(found: Contours) {
  n = found.circle.readings
  for outline in outlines(found, 1) {
    polygons = outline.loops.map(steps => polygon_of(steps))
    for node in found.nodes {
      spot = spot_of(to_point(node.axis.on_net()))
      turns = polygons.sum(polygon => plane.clockwise_turns(polygon, spot))
      if node.count * (n + 9) < outline.level.sigmas * 3 * n {
        expect turns == 0
      } else {
        expect turns == 1 or polygons.any(polygon => plane.distance_to(polygon, spot) < 1e-6)
      }
    }
  }
}

test "just the nodes that reach a level are within or on its outline" (
  first: Few,
  rest: List<Few>,
  spacing: Coarse,
  sample: Sample,
) {
  expect_nodes_on_right_sides(result_with([first] + rest, spacing, sample.readings))
}

test "that holds on fine grids too" {
  expect_nodes_on_right_sides(result_with([0, 3, 1, 4, 4, 0, 2], each(4, 7, 11), each(9, 100_000)))
}

fn is_on_rim(point: Point) -> Bool {
  (x, y) = spot_of(point)
  ((x * x + y * y).sqrt() - 1.0).abs() < 1e-6
}

test "a line closes or ends on the rim, and a level meets the rim at opposite points" (
  first: Few,
  rest: List<Few>,
  spacing: Coarse,
  sample: Sample,
) {
  for outline in outlines(result_with([first] + rest, spacing, sample.readings), 1) {
    for line in outline.lines {
      (start, end) = (line[0], line[line.size - 1])
      expect line.size >= 2 and (start == end or (is_on_rim(start) and is_on_rim(end)))
    }

    meetings = outline.lines.flat_map(line => line.filter(point => is_on_rim(point)))
    for (x, y) in meetings {
      expect meetings.any(
        other => (other.0 + x).abs().units <= 1 and (other.1 + y).abs().units <= 1
      )
    }
  }
}

fn expect_no_crossing(found: Contours) {
  var segments = List<plane.Segment>()
  for outline in outlines(found, 1) {
    for line in outline.lines {
      points = line.map(point => (point.0.units, point.1.units))
      for i in 1..points.size { segments.push((points[i - 1], points[i])) }
    }
  }

  expect plane.first_crossing(segments) is none
}

test "lines never cross" (first: Few, rest: List<Few>, spacing: Coarse, sample: Sample) {
  expect_no_crossing(result_with([first] + rest, spacing, sample.readings))
}

test "lines don't cross on the finest grid of the most scattered dataset" {
  var rng = random.new(1)
  expect_no_crossing(result_with(List.filled_by(30_000, _ => rng.below(19)), 1, 100_000))
}
