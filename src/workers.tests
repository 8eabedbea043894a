type BatchPairs = Int where 1 <= it <= 300

test "batches of any size add up to the whole grid" (
  first: Axis,
  rest: List<Axis>,
  pairs: BatchPairs,
) {
  axes = Frozen.of(([first] + rest).map(axis => axis.vector()))
  whole = contours.count_nodes(Circle { readings: axes.size }, axes, grid.nodes(20))
  expect count_grid(axes, 20, pairs, count_batch) == whole
}
