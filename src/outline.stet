// Traces the edge of the part of the net that reaches a level.
//
// The count changes evenly along each side of the mesh, so a level crosses just the sides that have
// one end that reaches it, and cuts straight through their triangles. Those cuts join up, with any
// stretches of the rim that reach the level, into closed loops.
import math { tau }
import ./contours { Contours, Node }
import ./interval { Interval, levels_drawn }
import ./kamb { Count, Fraction, Level }
import ./mesh { Mesh, Triangle }
import ./orientation { Point, radians, to_point }

pub data Step { to: Point, is_along_rim: Bool }

// It starts where its last step ends, and has the higher counts on its right.
pub type Loop = List<Step>

pub type Line = List<Point>

// The `loops` enclose what reaches the level. The `lines` are their parts that aren't the rim.
pub data Outline { level: Level, loops: List<Loop>, lines: List<Line> }

// Returns the outline of each level that's drawn, lowest first.
pub fn outlines(found: Contours, interval: Interval) -> List<Outline> {
  claim result.map(outline => outline.level) == levels_drawn(found, interval)

  mesh = Mesh(found.nodes.map(node => node.axis))
  levels_drawn(found, interval).map(level => outline_of(found.nodes, mesh, level))
}

// Where an outline can turn: on the side from a node that reaches the level to one that doesn't, or
// at a node of the rim that reaches it, which is then both `high` and `low`.
data Corner { high: Size, low: Size }

fn rim_node(node: Size) -> Corner { Corner { high: node, low: node } }

fn Corner.is_rim_node(self) -> Bool { @high == @low }

fn outline_of(nodes: [Node], mesh: Mesh, level: Level) -> Outline {
  claim result.level == level

  next = successors(mesh, nodes.map(node => reaches(node.count, level)))
  loops = loops_of(next, corner => point_of(corner, nodes, mesh.rim_size, level))
  lines = loops.flat_map(steps => lines_of(steps))
  Outline { level, loops, lines: lines + touches_opposite(next, nodes, mesh.rim_size, level) }
}

// This is in whole numbers, so that a count that's exactly at a level is never rounded below it.
fn excess(count: Count, level: Level) -> Int { count * level.count.bottom - level.count.top }

fn reaches(count: Count, level: Level) -> Bool { excess(count, level) >= 0 }

// Returns the corner that follows each one. The rim's nodes come first, so that a loop that has any
// starts at one.
fn successors(mesh: Mesh, reached: [Bool]) -> Map<Corner, Corner> {
  var next = Map<Corner, Corner>()
  for node in 0..mesh.rim_size {
    ahead = (node + 1) % mesh.rim_size
    if reached[node] {
      next[rim_node(node)] = if reached[ahead] {
        rim_node(ahead)
      } else {
        Corner { high: node, low: ahead }
      }
    }
  }

  for node in 0..mesh.rim_size {
    ahead = (node + 1) % mesh.rim_size
    if reached[ahead] and not reached[node] {
      next[Corner { high: ahead, low: node }] = rim_node(ahead)
    }
  }

  for triangle in mesh.triangles {
    if cut_through(triangle, reached) is some((from, to)) { next[from] = to }
  }

  next
}

// Returns where a level enters and leaves a triangle.
fn cut_through(triangle: Triangle, reached: [Bool]) -> (Corner, Corner)? {
  claim (result is none)
    == (reached[triangle[0]] == reached[triangle[1]]
      and reached[triangle[1]] == reached[triangle[2]])
  claim if result is some((from, to)) {
    reached[from.high] and reached[to.high] and not reached[from.low] and not reached[to.low]
  }

  for i in 0..3 {
    (a, b, c) = (triangle[i], triangle[(i + 1) % 3], triangle[(i + 2) % 3])
    if reached[a] and not reached[b] {
      leaving = if reached[c] { Corner { high: c, low: b } } else { Corner { high: a, low: c } }
      return (Corner { high: a, low: b }, leaving)
    }
  }

  none
}

fn loops_of(next: Map<Corner, Corner>, place: fn(Corner) -> Point) -> List<Loop> {
  var loops = List<Loop>(), passed = Set<Corner>()
  for start, _ in next {
    var steps = List<Step>(), from = start
    while not passed.has(from) {
      passed.add(from)
      to = next.get(from) else panic("the mesh has no gaps, so an outline closes")
      steps.push(Step { to: place(to), is_along_rim: from.is_rim_node() or to.is_rim_node() })
      from = to
    }

    if not steps.is_empty() { loops.push(steps) }
  }

  loops
}

fn point_of(corner: Corner, nodes: [Node], rim_size: Size, level: Level) -> Point {
  (high, low) = (nodes[corner.high], nodes[corner.low])
  if corner.is_rim_node() { return to_point(high.axis.on_net()) }

  share = share_of_side(high.count, low.count, level).to_float()
  if corner.high < rim_size and corner.low < rim_size {
    direction = if corner.low == (corner.high + 1) % rim_size { 1.0 } else { -1.0 }
    trend = radians(high.axis.trend) + direction * share * tau / F64(rim_size)
    return to_point((trend.sin(), trend.cos()))
  }

  (from, to) = (high.axis.on_net(), low.axis.on_net())
  to_point((from.0 + share * (to.0 - from.0), from.1 + share * (to.1 - from.1)))
}

// Returns how far along a side the count falls to the level.
fn share_of_side(high: Count, low: Count, level: Level) -> Fraction {
  require level.count.bottom > 0, reaches(high, level), not reaches(low, level)

  // It may be at the higher node, but is never at the lower one.
  claim 0 <= result.top < result.bottom
  claim (high * result.bottom + (low - high) * result.top) * level.count.bottom
    == level.count.top * result.bottom

  Fraction { top: excess(high, level), bottom: (high - low) * level.count.bottom }
}

fn lines_of(steps: [Step]) -> List<Line> {
  var lines = List<Line>(), from = steps[steps.size - 1].to
  for run in steps.chunks_by(step => step.is_along_rim) {
    if not run[0].is_along_rim {
      var line: Line = [from] + run.map(step => step.to)

      // Several sides meet at a node that's exactly at the level.
      line.dedup()
      lines.push(if line.size == 1 { [from, from] } else { line })
    }

    from = run[run.size - 1].to
  }

  lines
}

// A line can touch the rim at a node that's exactly at its level, without ending there. The other
// end of that axis is at the level too, so it gets a line of one point if it has no other.
fn touches_opposite(
  next: Map<Corner, Corner>,
  nodes: [Node],
  rim_size: Size,
  level: Level,
) -> List<Line> {
  crossed_from = Set.of(next.filter_map((corner, _) => {
    if corner.high < rim_size and not corner.is_rim_node() { some(corner.high) } else { none }
  }))

  var lines = List<Line>()
  for i, node in nodes[..rim_size] {
    opposite = (i + rim_size / 2) % rim_size
    if excess(node.count, level) == 0 and crossed_from.has(opposite) and not crossed_from.has(i) {
      point = to_point(node.axis.on_net())
      lines.push([point, point])
    }
  }

  lines
}
