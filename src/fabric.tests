test "the order of the readings doesn't matter" (
  readings: List<Reading>,
  kind: Kind,
  spacing: Spacing,
) {
  expect fingerprint(readings, kind, spacing) == fingerprint(readings.reversed(), kind, spacing)
}

fn of_one(reading: Reading, kind: Kind = :bedding, spacing: Spacing = 5) -> Text {
  fingerprint([reading], kind, spacing)
}

// A flat bed has no dip direction, and a vertical one has two.
expect of_one(Reading { dip_direction: 10, dip: 0 })
  == of_one(Reading { dip_direction: 77, dip: 0 })

expect of_one(Reading { dip_direction: 10, dip: 90 })
  == of_one(Reading { dip_direction: 190, dip: 90 })

test "whatever can change the counts changes the fingerprint" {
  bed = Reading { dip_direction: 120, dip: 30 }
  all = [
    of_one(bed),
    of_one(bed, kind: :fold_axis),
    of_one(bed, spacing: 6),
    of_one(Reading { ..bed, dip: 30.000001 }),
    of_one(Reading { ..bed, dip_direction: 120.000001 }),
    fingerprint([bed, bed], :bedding, 5),
  ]

  expect Set.of(all).size == all.size
  expect of_one(bed, kind: :joint) == of_one(bed)
}
