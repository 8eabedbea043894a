import random
import ./model

test "the order of the readings doesn't matter" (
  readings: List<Reading>,
  kind: Kind,
  spacing: Spacing,
  seed: u64,
) {
  expect fingerprint(readings, kind, spacing) == fingerprint(readings.reversed(), kind, spacing)

  var shuffled = copy readings, rng = random.new(seed)
  rng.shuffle(edit shuffled)
  expect fingerprint(readings, kind, spacing) == fingerprint(shuffled, kind, spacing)
}

// Fingerprints are saved, so this one must never change. It was worked out with Python's hashlib.
test "a fingerprint is the one that earlier releases saved" {
  beds = readings_of([(90.0, 30.0), (100.5, 35.0), (270.0, 80.0), (7.0, 0.0), (20.0, 90.0)])
  expect fingerprint(beds, :bedding, 30)
    == "488cf91c22964818b2f233b63775fad1e6f6e0192fc0f0a3fd0e6dfe06c4bb2a"
}

fn readings_of(pairs: [(F64, F64)]) -> List<Reading> {
  pairs.map(((direction, dip)) => Reading.of_degrees(direction, dip) else panic("in range"))
}

type Bearing = Int where 0 <= it <= 12
type Slope = Int where 0 <= it <= 6
type FewReadings = List<(Bearing, Slope)> where it.size <= 5

// Each dataset is the generated readings and one more, at either end, from a set that has several
// spellings of the same axes. The counts are the plain model's, of the readings as they're written.
test "datasets that share a fingerprint have the same counts" (rest: FewReadings) {
  written = rest.map(((bearing, slope)) => (F64(bearing * 30), F64(slope * 15)))

  // As fold axes, these are the poles of those planes.
  poles = written.map(((direction, dip)) => ((direction + 180.0) % 360.0, 90.0 - dip))

  var seen = Map<Text, List<Int>>()
  for direction in [0.0, 90.0, 180.0, 360.0] {
    for dip in [0.0, 30.0, 60.0, 90.0] {
      for (pairs, kind) in [
        (written + [(direction, dip)], Kind.bedding),
        ([(direction, dip)] + written, Kind.joint),
        (written + [(direction, dip)], Kind.fold_axis),
        ([(direction, dip)] + poles, Kind.fold_axis),
      ] {
        for spacing in [30, 45] {
          counts = grid.nodes(spacing).map(node => {
            (trend, plunge) = (F64(node.trend.units) / 1e6, F64(node.plunge.units) / 1e6)
            model.count(pairs, kind is not :fold_axis, trend, plunge)
          })

          expect seen.get_or_insert(fingerprint(readings_of(pairs), kind, spacing), counts)
            == counts
        }
      }
    }
  }

  // At each spacing, 11 different axes are added to the poles, and 9 to the readings as fold axes.
  // So many of the 128 datasets did share one.
  expect 2 * 11 <= seen.size <= 2 * (11 + 9)
}

fn of_one(reading: Reading, kind: Kind = :bedding, spacing: Spacing = 5) -> Text {
  fingerprint([reading], kind, spacing)
}

// A flat bed has no dip direction, and a vertical one has two.
expect of_one(Reading { dip_direction: 10, dip: 0 })
  == of_one(Reading { dip_direction: 77, dip: 0 })

expect of_one(Reading { dip_direction: 10, dip: 90 })
  == of_one(Reading { dip_direction: 190, dip: 90 })

test "whatever can change the counts changes the fingerprint" {
  bed = Reading { dip_direction: 120, dip: 30 }
  all = [
    of_one(bed),
    of_one(bed, kind: :fold_axis),
    of_one(bed, spacing: 6),
    of_one(Reading { ..bed, dip: 30.000001 }),
    of_one(Reading { ..bed, dip_direction: 120.000001 }),
    fingerprint([bed, bed], :bedding, 5),
  ]

  expect Set.of(all).size == all.size
  expect of_one(bed, kind: :joint) == of_one(bed)
}
