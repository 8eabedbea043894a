import ./orientation { Kind }

type BatchPairs = Int where 1 <= it <= 300

test "batches of any size add up to the whole grid" (
  first: Reading,
  rest: List<Reading>,
  kind: Kind,
  pairs: BatchPairs,
) {
  source = Source { readings: [first] + rest, kind, spacing: 20 }
  var tally = Tally(source)
  while tally.nodes_left() > 0 { tally = tally.advanced(pairs) }

  axes = source.readings.map(reading => reading.axis(kind).normalized().vector())
  whole = contours.count_nodes(Circle { readings: axes.size }, axes, grid.nodes(20))
  expect tally.finish().contours.nodes == whole
}

// Teams take turns between batches, so a large dataset mustn't be counted in one.
test "a batch has just enough nodes to make up its pairs" {
  beds = List.filled(100, Reading { dip_direction: 90, dip: 30 })
  tally = Tally(Source { readings: beds, kind: :bedding, spacing: 20 })
  (pairs, nodes) = each((1, 1), (100, 1), (101, 2), (700, 7))
  expect tally.advanced(pairs).nodes_left() == tally.nodes_left() - nodes
}
