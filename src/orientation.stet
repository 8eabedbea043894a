// Readings, and the axes on the lower hemisphere that they're plotted as.
import json { Json }

// Angles are whole millionths of a degree, so that two readings are either the same or not.
pub type Degrees = Decimal(6)
pub type Azimuth = Degrees where 0 <= it < 360
pub type Inclination = Degrees where 0 <= it <= 90

pub type Kind = bedding | joint | fold_axis
pub Kind is Json

// For a fold axis, these are its trend and plunge.
pub data Reading { dip_direction: Azimuth, dip: Inclination }

// Returns none if an angle is out of range. A dip direction of 360 is north, like 0.
pub fn Reading.of_degrees(dip_direction: F64, dip: F64) -> Reading? {
  if not (0.0 <= dip_direction <= 360.0 and 0.0 <= dip <= 90.0) { return none }
  direction = rounded(dip_direction)
  Reading { dip_direction: if direction == 360 { 0 } else { direction }, dip: rounded(dip) }
}

fn rounded(angle: F64) -> Degrees {
  Degrees.from_float(angle, :half_even) else panic("an angle of at most a full turn fits")
}

// A line through the center of the net, named by the end that points down.
pub data Axis { trend: Azimuth, plunge: Inclination }

fn opposite(azimuth: Azimuth) -> Azimuth {
  claim (result - azimuth).abs() == 180

  if azimuth < 180 { azimuth + 180 } else { azimuth - 180 }
}

// A plane is plotted as its pole, and a fold axis as itself.
pub fn Reading.axis(self, kind: Kind) -> Axis {
  claim if kind is :fold_axis {
    result.trend == @dip_direction and result.plunge == @dip
  } else {
    (result.trend - @dip_direction).abs() == 180 and result.plunge + @dip == 90
  }

  match kind {
    :bedding | :joint => Axis { trend: opposite(@dip_direction), plunge: 90 - @dip }
    :fold_axis => Axis { trend: @dip_direction, plunge: @dip }
  }
}

// A vertical axis can be written with any trend, and a horizontal one with either of two.
spec fn are_same_line(a: Axis, b: Axis) -> Bool {
  a.plunge == b.plunge
    and (a.trend == b.trend
      or a.plunge == 90
      or (a.plunge == 0 and (a.trend - b.trend).abs() == 180))
}

// Picks one spelling for each line.
pub fn Axis.normalized(self) -> Axis {
  // The claims on counts and fingerprints call this too, so they wouldn't notice a mistake in it.
  claim are_same_line(result, self)

  if @plunge == 90 { return Axis { trend: 0, plunge: 90 } }
  if @plunge == 0 and @trend >= 180 { return Axis { trend: opposite(@trend), plunge: 0 } }
  self
}

pub proof fn each_line_has_one_spelling(a: Axis, b: Axis) {
  claim (a.normalized() == b.normalized()) == are_same_line(a, b)
}

pub data UnitVector { north: F64, east: F64, down: F64 }

pub fn radians(angle: Degrees) -> F64 { (F64(angle.units) / 1e6).to_radians() }

pub fn Axis.vector(self) -> UnitVector {
  (trend, plunge) = (radians(@trend), radians(@plunge))
  UnitVector {
    north: plunge.cos() * trend.cos(),
    east: plunge.cos() * trend.sin(),
    down: plunge.sin(),
  }
}

pub fn UnitVector.dot(self, other: UnitVector) -> F64 {
  @north * other.north + @east * other.east + @down * other.down
}

// Returns its (x, y) on an equal-area net of radius 1, with x to the east and y to the north.
pub fn Axis.on_net(self) -> (F64, F64) {
  vector = @vector()
  scale = (1.0 + vector.down).sqrt()
  (vector.east / scale, vector.north / scale)
}

// A place on that net, as it's sent.
pub type Point = (Coordinate, Coordinate)
pub type Coordinate = Decimal(6)

pub fn to_point(exact: (F64, F64)) -> Point { (coordinate(exact.0), coordinate(exact.1)) }

fn coordinate(exact: F64) -> Coordinate {
  Coordinate.from_float(exact, :half_even) else panic("it's from -1 to 1")
}
