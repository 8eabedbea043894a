expect Reading.of_degrees(360.0, 90.0) == Reading { dip_direction: 0, dip: 90 }
expect Reading.of_degrees(359.9999999, -0.0) == Reading { dip_direction: 0, dip: 0 }
expect Reading.of_degrees(12.3456789, 0.5) == Reading { dip_direction: 12.345679, dip: 0.5 }

test "an angle that's out of range is refused, however slightly" {
  expect Reading.of_degrees(each(-1e-9, 360.0000001, F64.infinity(), 0.0 / 0.0), 10.0) is none
  expect Reading.of_degrees(10.0, each(-1e-9, 90.0000001, 0.0 / 0.0)) is none
}

expect Reading { dip_direction: 90, dip: 30 }.axis(:bedding) == Axis { trend: 270, plunge: 60 }
expect Reading { dip_direction: 90, dip: 30 }.axis(:fold_axis) == Axis { trend: 90, plunge: 30 }

test "a pole is at right angles to its plane's dip and strike" (plane: Reading) {
  pole = plane.axis(each(Kind.bedding, Kind.joint)).vector()
  strike = if plane.dip_direction < 90 {
    plane.dip_direction + 90
  } else {
    plane.dip_direction - 90
  }

  expect pole.dot(Axis { trend: plane.dip_direction, plunge: plane.dip }.vector()).abs() < 1e-14
  expect pole.dot(Axis { trend: strike, plunge: 0 }.vector()).abs() < 1e-14
}

test "normalizing doesn't move an axis" (axis: Axis) {
  expect (axis.vector().dot(axis.normalized().vector()).abs() - 1.0).abs() < 1e-14
}

fn is_at(axis: Axis, x: F64, y: F64) -> Bool {
  (found_x, found_y) = axis.on_net()
  (found_x - x).abs() < 1e-12 and (found_y - y).abs() < 1e-12
}

expect is_at(Axis { trend: 0, plunge: 0 }, 0.0, 1.0)
expect is_at(Axis { trend: 123, plunge: 90 }, 0.0, 0.0)

// Half of the hemisphere is steeper than 30 degrees, and so is half of the net.
expect is_at(Axis { trend: 90, plunge: 30 }, 0.5.sqrt(), 0.0)
