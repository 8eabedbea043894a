// A finished result: the count at each node, the contour levels, and the parameters behind them.
import server/store
import ./grid { Spacing }
import ./kamb { Circle, Count, Level }
import ./orientation { Axis, UnitVector }

pub data Node { axis: Axis, count: Count }

// Counts `axes`, which are a whole dataset, around each of `places`, which may be part of a grid.
pub fn count_nodes(circle: Circle, axes: [UnitVector], places: [Axis]) -> List<Node> {
  require axes.size == circle.readings

  claim result.size == places.size
  claim every i, node in result {
    node.axis == places[i] and node.count == circle.count(axes, places[i].vector())
  }

  places.map(axis => Node { axis, count: circle.count(axes, axis.vector()) })
}

// These claims hold of every result that's saved or shown, whatever code made it.
pub type Contours {
  pub readonly circle: Circle,
  pub readonly spacing: Spacing,
  pub readonly nodes: List<Node>,
  pub readonly levels: List<Level>,
}
  claim every node in @nodes { 0 <= node.count <= @circle.readings }
  claim every level in @levels {
    i128(level.count.top) == i128(level.sigmas) * i128(@circle.sigma().top)
      and level.count.bottom == @circle.sigma().bottom
  }

pub Contours is store.Row

pub fn Contours.new(circle: Circle, spacing: Spacing, take nodes: List<Node>) -> Contours {
  require nodes.all(node => node.count <= circle.readings)

  claim result.circle == circle and result.spacing == spacing and result.nodes == old nodes
  claim result.levels == circle.levels(peak_of(old nodes))

  levels = circle.levels(peak_of(nodes))
  Contours { circle, spacing, nodes, levels }
}

pub fn Contours.peak(self) -> Count { peak_of(@nodes) }

fn peak_of(nodes: [Node]) -> Count {
  claim every node in nodes { node.count <= result }
  claim result == 0 or any node in nodes { node.count == result }

  var peak: Count = 0
  for node in nodes { peak = max(peak, node.count) }
  peak
}

// Returns a count in standard deviations, which makes datasets of different sizes comparable.
pub fn Contours.in_sigmas(self, count: Count) -> F64 {
  sigma = @circle.sigma()
  F64(count * sigma.bottom) / F64(sigma.top)
}
