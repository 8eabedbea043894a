// Kamb's counting circle, and the contour levels that go with it.
//
// If n axes are spread uniformly, the number in a circle that covers a fraction A of the hemisphere
// is binomial. Its mean is nA, and its standard deviation, sigma, is the root of nA(1 - A). The
// mean is three sigma when A = 9 / (n + 9), and sigma is then 3n / (n + 9). Both are kept as exact
// fractions.
import ./grid { Spacing }
import ./orientation { UnitVector }

pub const max_readings = 100_000

pub type ReadingCount = Int where 1 <= it <= max_readings
pub type Count = Int where 0 <= it <= max_readings

pub data Fraction { top: Int, bottom: Int }

pub fn Fraction.to_float(self) -> F64 { F64(@top) / F64(@bottom) }

// The counting circle for a dataset of this many readings.
pub data Circle { readings: ReadingCount }

// The fraction of the hemisphere that it covers.
pub fn Circle.area(self) -> Fraction {
  claim 0 < result.top < result.bottom

  Fraction { top: 9, bottom: @readings + 9 }
}

// The count that a uniform fabric would expect in it.
pub fn Circle.expected(self) -> Fraction {
  // It's nA, and that's exactly three sigma.
  claim result.bottom > 0
  claim result.top * @area().bottom == @readings * @area().top * result.bottom
  claim result.top * @sigma().bottom == 3 * @sigma().top * result.bottom

  Fraction { top: 9 * @readings, bottom: @readings + 9 }
}

// The standard deviation of that count.
pub fn Circle.sigma(self) -> Fraction {
  claim result.top > 0 and result.bottom > 0
  claim is_binomial_deviation(result, @readings, @area())

  Fraction { top: 3 * @readings, bottom: @readings + 9 }
}

// Says that sigma squared is nA(1 - A), with the denominators multiplied out.
spec fn is_binomial_deviation(sigma: Fraction, n: Int, area: Fraction) -> Bool {
  sigma.top * sigma.top * area.bottom * area.bottom
    == n * area.top * (area.bottom - area.top) * sigma.bottom * sigma.bottom
}

// The cosine of its angular radius. A cap of radius r covers 1 - cos r of a hemisphere.
pub fn Circle.edge_cosine(self) -> Fraction {
  claim result.bottom > 0
  claim result.top * @area().bottom == (@area().bottom - @area().top) * result.bottom

  Fraction { top: @readings, bottom: @readings + 9 }
}

pub fn Circle.radius_degrees(self) -> F64 { @edge_cosine().to_float().acos().to_degrees() }

// Returns whether a grid is coarse, so that readings may fall between its nodes' circles.
pub fn Circle.is_coarse_at(self, spacing: Spacing) -> Bool { F64(spacing) > @radius_degrees() }

// Rounding can put an axis that's exactly on the edge a few parts in 1e16 outside it. This takes
// those in, and widens even the smallest circle by under a hundredth of a reading's last digit.
const edge_tolerance = 1e-12

// Returns whether an axis is inside or on the edge of the circle around `node`.
//
// A circle near the rim of the net goes on at the opposite side, where it meets the other ends of
// axes. Taking the size of the cosine tests both ends at once, so no axis is counted twice.
pub fn Circle.holds(self, axis: UnitVector, node: UnitVector) -> Bool {
  // These don't name the tolerance, so they limit it from both sides. Rounding never loses an axis
  // that's on the edge, and the circle is never too large by more than a part in 1e11 of the
  // hemisphere, which is under a twentieth of a reading's last digit.
  claim if area_reaching(axis, node) <= @area().to_float() + 1e-14 { result }
  claim if result { area_reaching(axis, node) <= @area().to_float() + 1e-11 }

  axis.dot(node).abs() >= @edge_cosine().to_float() - edge_tolerance
}

// The fraction of the hemisphere that a circle around `node` has to cover to reach the nearer end
// of `axis`.
spec fn area_reaching(axis: UnitVector, node: UnitVector) -> F64 {
  cosine = axis.north * node.north + axis.east * node.east + axis.down * node.down
  if cosine >= 0.0 { 1.0 - cosine } else { 1.0 + cosine }
}

// Counts the axes that are inside or on the edge of the circle around `node`.
pub fn Circle.count(self, axes: [UnitVector], node: UnitVector) -> Count {
  require axes.size == @readings

  claim 0 <= result <= axes.size
  claim result == axes.count(axis => {
    axis.dot(node).abs() >= @edge_cosine().to_float() - edge_tolerance
  })

  // No axis within the circle is missed, and none is counted twice or from outside it.
  claim result >= axes.count(axis => area_reaching(axis, node) <= @area().to_float() + 1e-14)
  claim result <= axes.count(axis => area_reaching(axis, node) <= @area().to_float() + 1e-11)

  axes.count(axis => @holds(axis, node))
}

// Returns how many whole sigmas there are in `count`.
pub fn Circle.whole_sigmas(self, count: Count) -> Size {
  claim result * @sigma().top <= count * @sigma().bottom < (result + 1) * @sigma().top

  count * @sigma().bottom / @sigma().top
}

// A contour at `sigmas` standard deviations, which is `count` readings.
pub data Level { sigmas: Int, count: Fraction }

// Returns a level for each multiple of sigma that the highest count reaches.
pub fn Circle.levels(self, peak: Count) -> List<Level> {
  claim every i, level in result {
    level.sigmas == i + 1
      and level.count.top == level.sigmas * @sigma().top
      and level.count.bottom == @sigma().bottom
  }

  // No contour is drawn above the peak, and none below it is missing.
  claim result.size * @sigma().top <= peak * @sigma().bottom < (result.size + 1) * @sigma().top

  sigma = @sigma()
  List.filled_by(@whole_sigmas(peak), i => {
    Level { sigmas: i + 1, count: Fraction { top: (i + 1) * sigma.top, bottom: sigma.bottom } }
  })
}
