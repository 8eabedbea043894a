import ./contours { Node }
import ./kamb { Circle }
import ./orientation { Axis }

test "the default is the smallest round interval with at most 10 multiples" {
  for (top, expected) in [(0, 1), (10, 1), (11, 2), (21, 2), (22, 5), (109, 10), (110, 20)] {
    expect choose("", top) == expected
  }

  // This is the highest level that any dataset can have.
  expect choose("", 33_336) == 5_000
}

test "an interval is a whole number from 1 to 100,000" {
  expect choose("1", 6) == 1 and choose("100000", 6) == 100_000
  written = each("0", "-2", "+2", "2.5", "2.0", " 2", "x", "100001", "9".repeat(30))
  expect choose(written, 6) fails error.Error { status: 400, .. }
}

fn refusal_of(written: Str, top: TopLevel) -> Text {
  _ = choose(written, top) catch refusal { return refusal.public_message() }
  ""
}

test "an interval with over 40 multiples is refused, naming the smallest allowed" {
  expect choose("1", 40) == 1 and refusal_of("1", 41).ends_with(" 2")
  expect choose("3", 122) == 3 and refusal_of("3", 123).ends_with(" 4")
  expect refusal_of("1", 33_336).ends_with(" 814")
}

// Nine readings have a sigma of 1.5.
fn sigmas_drawn(peak: Int, interval: Interval) -> List<Int> {
  center = Node { axis: Axis { trend: 0, plunge: 90 }, count: peak }
  levels_drawn(Contours(Circle { readings: 9 }, 90, [center]), interval).map(level => level.sigmas)
}

test "the multiples of the interval are drawn, and level 3 if the result has it" {
  expect sigmas_drawn(9, 1) == [1, 2, 3, 4, 5, 6]
  expect sigmas_drawn(9, 2) == [2, 3, 4, 6]
  expect sigmas_drawn(9, 3) == [3, 6]
  expect sigmas_drawn(9, 7) == [3]
  expect sigmas_drawn(4, 2) == [2] and sigmas_drawn(4, 4).is_empty()
}
