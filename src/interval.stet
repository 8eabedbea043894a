// Which of a result's levels are drawn.
import error
import ./contours { Contours }
import ./kamb { Level, max_readings }

// The number of sigmas from one line to the next.
pub type Interval = Int where 1 <= it <= 100_000

// A result's highest level in sigmas, or 0 if it has none.
pub type TopLevel = Int where 0 <= it <= max_readings

// What a uniform fabric expects. It's drawn at any interval, so that a minor set isn't hidden.
pub const uniform_level = 3

const most_by_default = 10
const most_allowed = 40

const round_intervals: [Interval] = [
  1, 2, 5, 10, 20, 50, 100, 200, 500, 1_000, 2_000, 5_000, 10_000,
]

// Returns the interval that a caller wrote, or the default if they wrote nothing.
pub fn choose(written: Str, top: TopLevel) -> Interval {
  claim if succeeds { top / result <= 40 }
  claim if written.is_empty() { succeeds and top / result <= 10 }
  claim if not written.is_empty() {
    if parse(written) is some(asked) and top / asked <= 40 {
      succeeds and result == asked
    } else {
      fails
    }
  }

  if written.is_empty() { return default_for(top) }
  asked = parse(written)
    else fail error.bad_request("the interval must be a whole number from 1 to 100,000")
  smallest = smallest_allowed(top)
  error.check(
    asked >= smallest,
    "that's too many contours: the smallest interval allowed is {smallest}",
  )
  asked
}

fn parse(written: Str) -> Interval? { Interval.of(try written.to_u64()) }

fn default_for(top: TopLevel) -> Interval {
  claim top / result <= 10 and round_intervals.has(result)
  claim every other in round_intervals {
    if other < result { top / other > 10 }
  }

  round_intervals.first_where(round => top / round <= most_by_default)
    else panic("the last one suits any result")
}

fn smallest_allowed(top: TopLevel) -> Interval {
  claim every other: Interval { (top / other <= 40) == (other >= result) }

  top / (most_allowed + 1) + 1
}

pub fn levels_drawn(found: Contours, interval: Interval) -> List<Level> {
  claim every level in result { found.levels.has(level) }
  claim every level in found.levels {
    result.has(level) == (level.sigmas % interval == 0 or level.sigmas == 3)
  }

  found.levels.filter(level => level.sigmas % interval == 0 or level.sigmas == uniform_level)
}
