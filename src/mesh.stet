// Joins a grid's neighboring nodes into triangles, which cover the net without overlapping.
import ./orientation { Axis }

// Its corners are positions in the list of nodes, and run clockwise on the net.
pub type Triangle = [Size; 3]

// The first `rim_size` nodes are the rim. The side between two of those is an arc.
pub data Mesh { triangles: List<Triangle>, rim_size: Size }

data Ring { first: Size, size: Size }

fn Ring.node(self, step: Size) -> Size { @first + step % @size }

// Takes the nodes in the order that `grid.nodes` gives them.
pub fn Mesh.new(nodes: [Axis]) -> Mesh {
  var rings = List<Ring>(), first = 0
  for ring in nodes.chunks_by(node => node.plunge) {
    rings.push(Ring { first, size: ring.size })
    first += ring.size
  }

  var triangles = List<Triangle>()
  for i in 1..rings.size { triangles.append(triangles_between(rings[i - 1], rings[i])) }
  Mesh { triangles, rim_size: rings[0].size }
}

// Each side of either ring gets a triangle. Taking them in the order of their midpoints joins each
// side to the nearest node of the other ring.
fn triangles_between(outer: Ring, inner: Ring) -> List<Triangle> {
  inner_sides = if inner.size == 1 { 0 } else { inner.size }
  var triangles = List<Triangle>(), i = 0, j = 0
  while i < outer.size or j < inner_sides {
    if j == inner_sides or (2 * i + 1) * inner.size <= (2 * j + 1) * outer.size {
      triangles.push([outer.node(i), outer.node(i + 1), inner.node(j)])
      i += 1
    } else {
      triangles.push([outer.node(i), inner.node(j + 1), inner.node(j)])
      j += 1
    }
  }

  triangles
}
