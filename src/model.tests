// A slow, plain version of the counting, from the textbook. It shares no code with the server, and
// works in angles where the server uses vectors.

// The haversine formula, for two directions that are given as trend and plunge, all in degrees.
fn angle_between(a: (F64, F64), b: (F64, F64)) -> F64 {
  along = ((a.1 - b.1).to_radians() / 2.0).sin().powi(2)
  around = ((a.0 - b.0).to_radians() / 2.0).sin().powi(2)
  haversine = along + a.1.to_radians().cos() * b.1.to_radians().cos() * around
  (2.0 * min(haversine, 1.0).sqrt().asin()).to_degrees()
}

// The counting circle's radius, in degrees.
pub fn radius(reading_count: Int) -> F64 {
  // nA = 3 sqrt(nA(1 - A)) solves to this, and the cap's area is 2 pi (1 - cos r).
  area = 1.0 / (1.0 + F64(reading_count) / 9.0)
  (1.0 - area).acos().to_degrees()
}

// Counts readings of dip direction and dip around a node.
pub fn count(readings: [(F64, F64)], are_planes: Bool, trend: F64, plunge: F64) -> Int {
  reach = radius(readings.size) + 1e-9
  readings.count(((direction, dip)) => {
    // A plane's upward normal leans toward its dip direction.
    one_end = if are_planes { (direction, dip - 90.0) } else { (direction, dip) }
    other_end = (one_end.0 + 180.0, -one_end.1)
    [one_end, other_end].any(end => angle_between(end, (trend, plunge)) <= reach)
  })
}
