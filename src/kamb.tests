import random
import ./model
import ./orientation { Axis, Azimuth, Inclination }

fn axis(trend: Azimuth, plunge: Inclination) -> UnitVector { Axis { trend, plunge }.vector() }

// Counts a dataset that has the same reading `readings` times.
fn count_copies(readings: ReadingCount, reading: UnitVector, node: UnitVector) -> Int {
  Circle { readings }.count(List.filled(readings, reading), node)
}

test "91 readings get a circle of 9 percent" {
  circle = Circle { readings: 91 }
  expect circle.area().to_float() == 0.09
  expect circle.expected().to_float() == 8.19 and circle.sigma().to_float() == 2.73
  expect (circle.radius_degrees() - 24.4946).abs() < 1e-4
  expect circle.levels(9).map(level => level.count.to_float()) == [2.73, 5.46, 8.19]
}

test "a level that the peak only just reaches is drawn" {
  circle = Circle { readings: 9 }  // Sigma is 1.5.
  expect circle.levels(3).map(level => level.sigmas) == [1, 2]
  expect circle.levels(2).map(level => level.sigmas) == [1]
  expect circle.levels(each(0, 1)).is_empty()
}

// Nine readings get a radius of exactly 60 degrees.
test "a reading on the counting circle's edge counts once, and one just past it doesn't" (
  trend: Azimuth,
) {
  for plunge in 0..=30 {
    (low, high) =
      (Inclination.units(plunge * 1_000_000), Inclination.units((plunge + 60) * 1_000_000))
    expect count_copies(9, axis(trend, low), axis(trend, high)) == 9
    if plunge > 0 {
      expect count_copies(9, axis(trend, low - 0.000001), axis(trend, high)) == 0
    }
  }
}

test "the edge is found across the rim of the net, and obliquely" {
  expect count_copies(9, axis(10, 20), axis(190, 40)) == 9
  expect count_copies(9, axis(10, 20.000001), axis(190, 40)) == 0

  // The cosine between these is cos 30 times cos 30, which is 27 / (27 + 9).
  expect count_copies(27, axis(75, 30), axis(45, 0)) == 27
  expect count_copies(27, axis(75.000001, 30), axis(45, 0)) == 0
}

// No reading is exactly on the edge of most circles, so this puts axes there, and a millionth of a
// degree past it, along a meridian. From a plunge of 0.5, that crosses the rim of the net.
test "the edge is found for every size of dataset" {
  (trend, node_plunge) = (each(0.0, 123.4), each(90.0, 40.0, 0.5))
  node = direction(trend, node_plunge)
  for readings in 1..=max_readings {
    (circle, radius) = (Circle { readings }, model.radius(readings))
    expect circle.holds(direction(trend, node_plunge - radius), node)
    expect not circle.holds(direction(trend, node_plunge - radius - 1e-6), node)
  }
}

// Returns the end that points down, for a plunge that may be negative.
fn direction(trend: F64, plunge: F64) -> UnitVector {
  if plunge < 0.0 { return direction(trend + 180.0, -plunge) }
  (around, down) = (trend.to_radians(), plunge.to_radians())
  UnitVector { north: down.cos() * around.cos(), east: down.cos() * around.sin(), down: down.sin() }
}

// These were found by a search in 40-digit arithmetic. Each is inside its circle by under 1e-16 of
// the hemisphere, and rounding puts it outside.
test "a real reading on the edge of the smallest circle counts, and the next one out doesn't" {
  (node, on_edge, past_edge) = each(
    (axis(270, 10), axis(269.347463, 10.422422), axis(269.347462, 10.422422)),
    (axis(0, 70), axis(357.962466, 69.686977), axis(357.962465, 69.686977)),
    (axis(90, 80), axis(94.1102, 80.312088), axis(94.1102, 80.312089)),
  )

  expect count_copies(100_000, on_edge, node) == 100_000
  expect count_copies(100_000, past_edge, node) == 0
}

test "a horizontal reading counts once, from either end" {
  expect count_copies(1, axis(each(Azimuth.units(0), 180), 0), axis(each(Azimuth.units(0), 180), 0))
    == 1
}

// This takes nothing from the formulas: it draws uniform fabrics and measures their counts.
test "uniform fabrics have a mean count of three standard deviations" {
  (readings, trials) = (each(5, 200), 2_000)
  node = each(axis(0, 90), axis(40, 5))
  var rng = random.new(1), total = 0.0, squares = 0.0
  for _ in 0..trials {
    fabric = List.filled_by(readings, _ => {
      (down, trend) = (rng.float(), (360.0 * rng.float()).to_radians())
      across = (1.0 - down * down).sqrt()
      UnitVector { north: across * trend.cos(), east: across * trend.sin(), down }
    })

    count = F64(Circle { readings }.count(fabric, node))
    total += count
    squares += count * count
  }

  mean = total / F64(trials)
  deviation = (squares / F64(trials) - mean * mean).sqrt()
  expect (mean / deviation - 3.0).abs() < 0.15
  expect (deviation / Circle { readings }.sigma().to_float() - 1.0).abs() < 0.05
}
