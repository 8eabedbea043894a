// The nodes that readings are counted around.
import ./orientation { Axis, Degrees }

// Degrees of arc between neighboring nodes.
pub type Spacing = Int where 1 <= it <= 90

const full_turn: Degrees = 360

// Returns rings of nodes at every `spacing` degrees of plunge, from the rim inward, and then the
// center. Each ring runs clockwise from north.
pub fn nodes(spacing: Spacing) -> List<Axis> {
  var axes = List<Axis>()
  for plunge in 0..90 by spacing {
    size = ring_size(plunge, spacing)
    for i in 0..size {
      axes.push(Axis {
        trend: Degrees.units(full_turn.units * i / size),
        plunge: Degrees.units(plunge * 1_000_000),
      })
    }
  }

  axes.push(Axis { trend: 0, plunge: 90 })
  axes
}

// It's a multiple of four, so each ring has the compass points, and the rim has both ends of each
// of its axes.
fn ring_size(plunge: Int, spacing: Spacing) -> Int {
  quarter_arc = 90.0 * F64(plunge).to_radians().cos()
  steps = (quarter_arc / F64(spacing)).round().to_int() else panic("it's from 0 to 90")
  4 * max(steps, 1)
}
