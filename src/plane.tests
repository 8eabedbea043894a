// Plain geometry for judging lines and pictures. It shares no code with the server.

pub type Spot = (F64, F64)

// Returns how many times a closed polygon goes clockwise around a spot, if y is upward.
pub fn clockwise_turns(polygon: [Spot], spot: Spot) -> Int {
  var turns = 0
  for i, a in polygon {
    b = polygon[(i + 1) % polygon.size]
    if (a.1 > spot.1) != (b.1 > spot.1)
        and a.0 + (spot.1 - a.1) / (b.1 - a.1) * (b.0 - a.0) > spot.0 {
      turns += if a.1 > b.1 { 1 } else { -1 }
    }
  }

  turns
}

// Returns how far a spot is from the nearest side of a closed polygon.
pub fn distance_to(polygon: [Spot], spot: Spot) -> F64 {
  var least = F64.infinity()
  for i, a in polygon {
    b = polygon[(i + 1) % polygon.size]
    side = (b.0 - a.0, b.1 - a.1)
    offset = (spot.0 - a.0, spot.1 - a.1)
    square = side.0 * side.0 + side.1 * side.1
    along = if square == 0.0 { 0.0 } else { (offset.0 * side.0 + offset.1 * side.1) / square }
    share = along.clamp(0.0, 1.0)
    (x, y) = (offset.0 - share * side.0, offset.1 - share * side.1)
    least = min(least, (x * x + y * y).sqrt())
  }

  least
}

// Its ends are in whole numbers, so that a crossing is told from a touch exactly.
pub type Segment = ((Int, Int), (Int, Int))

fn side_of(segment: Segment, point: (Int, Int)) -> Int {
  (a, b) = segment
  ((b.0 - a.0) * (point.1 - a.1) - (b.1 - a.1) * (point.0 - a.0)).sign()
}

fn separates(line: Segment, ends: Segment) -> Bool {
  side_of(line, ends.0) * side_of(line, ends.1) < 0
}

pub fn first_crossing(segments: [Segment]) -> (Segment, Segment)? {
  westmost_first = segments.sorted_by(((a, b)) => min(a.0, b.0))
  for i, one in westmost_first {
    for other in westmost_first[i + 1..] {
      if min(other.0.0, other.1.0) > max(one.0.0, one.1.0) { break }
      if separates(one, other) and separates(other, one) { return (one, other) }
    }
  }

  none
}
