// Counts a dataset around the nodes of its grid, a batch at a time. The claims on these two types
// tie the counts to the readings, however many queues and workers they pass through.
import ./contours { Contours, Node }
import ./fabric
import ./grid { Spacing }
import ./kamb { Circle, max_readings }
import ./orientation { Axis, Kind, Reading, UnitVector }

// All that a result depends on.
pub data Source { readings: List<Reading>, kind: Kind, spacing: Spacing }
  where 1 <= readings.size <= max_readings

pub spec fn Source.has_fingerprint(self, name: Str) -> Bool {
  fabric.is_fingerprint_of(name, @readings, @kind, @spacing)
}

fn Source.circle(self) -> Circle { Circle { readings: @readings.size } }

fn Source.axes(self) -> List<Axis> { fabric.axes(@readings, @kind) }

fn Source.vectors(self) -> List<UnitVector> { @axes().map(axis => axis.vector()) }

// Says that their fingerprints are hashes of the same bytes.
pub spec fn hash_same_bytes(a: Source, b: Source) -> Bool {
  opaque
  fabric.hashed_bytes(a.axes(), a.spacing) == fabric.hashed_bytes(b.axes(), b.spacing)
}

// Says that `found` is the result for `source`.
pub spec fn is_result_of(found: Contours, source: Source) -> Bool {
  opaque
  found.circle.readings == source.readings.size
    and found.spacing == source.spacing
    and is_whole_grid(found.nodes.map(node => node.axis), source.spacing)
    and every node in found.nodes { node.count == count_around(node.axis, source) }
    and found.levels == found.circle.levels(found.peak())
}

// This is worded as `fabric.is_fingerprint_of` is, and for the same reason.
spec fn is_whole_grid(places: [Axis], spacing: Spacing) -> Bool {
  grid.nodes(spacing) returns _ and (if grid.nodes(spacing) returns all { places == all })
}

spec fn count_around(node: Axis, source: Source) -> Int {
  source.readings.count(reading => {
    source.circle().holds(reading.axis(source.kind).normalized().vector(), node.vector())
  })
}

// Datasets that have the same axes and spacing have the same result.
pub proof fn same_axes_have_one_result(found: Contours, a: Source, b: Source) {
  claim if hash_same_bytes(a, b) and is_result_of(found, a) { is_result_of(found, b) } by {
    fabric.only_order_is_ignored(a.axes(), b.axes(), a.spacing, b.spacing)

    prove every node in found.nodes {
      count_around(node.axis, a) == count_around(node.axis, b)
    } by {
      counts_axes(node.axis, a)
      counts_axes(node.axis, b)
    }
  }
}

proof fn counts_axes(node: Axis, source: Source) {
  claim count_around(node, source)
    == source.axes().count(axis => source.circle().holds(axis.vector(), node.vector()))
}

// A contouring that's under way. `nodes` has the first of the `places`. Its lists are frozen, or
// they'd be copied on each trip to a worker and back.
pub type Tally {
  source: ProofOnly<Source>,
  fingerprint: Text,
  circle: Circle,
  spacing: Spacing,
  axes: Frozen<List<UnitVector>>,
  places: Frozen<List<Axis>>,
  nodes: Frozen<List<Node>>,
}
  claim @source.has_fingerprint(@fingerprint)
  claim @circle == @source.circle() and @spacing == @source.spacing
  claim identical(@axes.value, @source.vectors()) and is_whole_grid(@places.value, @spacing)
  claim @nodes.size <= @places.size
  claim every i, node in @nodes {
    node.axis == @places[i] and node.count == count_around(node.axis, @source)
  }

pub fn Tally.new(source: Source) -> Tally {
  Tally {
    source: proof_only(source),
    fingerprint: fabric.fingerprint(source.readings, source.kind, source.spacing),
    circle: source.circle(),
    spacing: source.spacing,
    axes: Frozen.of(source.vectors()),
    places: Frozen.of(grid.nodes(source.spacing)),
    nodes: Frozen.of([]),
  }
}

pub fn Tally.nodes_left(self) -> Int { @places.size - @nodes.size }

// Counts around the next nodes, which together make about `pairs` pairs with the readings.
pub fn Tally.advanced(take self, pairs: Int) -> Tally {
  require pairs > 0

  // Every batch gets further, so a contouring ends.
  claim result.nodes_left() < (old self).nodes_left() or result.nodes_left() == 0

  var next = self
  places = next.places[next.nodes.size..].first_items(pairs.ceil_div(next.circle.readings))
  counted = contours.count_nodes(next.circle, next.axes, places)
  next.nodes.edit_value(nodes => nodes.extend(counted))
  next
}

// A result, with the fingerprint of the readings that it was counted from.
pub type Finished {
  pub readonly source: ProofOnly<Source>,
  pub readonly fingerprint: Text,
  pub readonly contours: Contours,
}
  claim @source.has_fingerprint(@fingerprint) and is_result_of(@contours, @source)

pub fn Tally.finish(self) -> Finished {
  require @nodes_left() == 0

  Finished {
    source: @source,
    fingerprint: @fingerprint,
    contours: Contours(@circle, @spacing, @nodes.value),
  }
}
