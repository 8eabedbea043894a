import ./kamb { Circle }

test "a name is put on one line, and only shortened if it doesn't fit" {
  expect fitted("  North\r\n\tridge ", 1_000) == "North ridge"
  expect fitted("WWWWW", 500) == "WWWWW" and fitted("WWWWWW", 500) == "WWWW…"

  // An accent stays with its letter.
  expect fitted("WWWe\u{301}WW", 500) == "WWW…"
}

test "any name is made to fit" (name: Text) { expect width_of(fitted(name, 500)) <= 500 }

// No other circle's radius is a whole number of degrees.
test "a spacing that's exactly the circle's radius isn't coarse" {
  spacing = each(60, 61)
  dataset = Dataset {
    name: "Ridge",
    kind: :bedding,
    spacing,
    reading_count: 9,
    fingerprint: "",
    submitted_by: "",
    submitted_at: Moment.epoch(),
  }

  lines = details(dataset, Contours(Circle { readings: 9 }, spacing, []), 1)
  expect lines.has("Coarse grid") == (spacing == 61)
}
