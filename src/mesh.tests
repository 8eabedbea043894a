import ./grid

expect Mesh(grid.nodes(90))
  == Mesh { triangles: [[0, 1, 4], [1, 2, 4], [2, 3, 4], [3, 0, 4]], rim_size: 4 }

fn sides_of(mesh: Mesh) -> List<(Int, Int)> {
  mesh.triangles.flat_map(corners => List.filled_by(3, i => (corners[i], corners[(i + 1) % 3])))
}

// The first two tests together show that the triangles cover the net just once, at every spacing.
// That's what keeps lines from crossing, and from passing on the wrong side of a node.
test "every triangle runs clockwise on the net" {
  nodes = grid.nodes(each(1..=90))
  places = nodes.map(node => node.on_net())
  for corners in Mesh(nodes).triangles {
    (a, b, c) = (places[corners[0]], places[corners[1]], places[corners[2]])
    expect (b.0 - a.0) * (c.1 - a.1) - (b.1 - a.1) * (c.0 - a.0) < -1e-5
  }
}

test "every node is a corner, and every side but the rim's has one triangle each way" {
  nodes = grid.nodes(each(1..=90))
  mesh = Mesh(nodes)
  sides = sides_of(mesh)
  distinct = Set.of(sides)
  expect distinct.size == sides.size
  expect Set.of(sides.map(side => side.0)).size == nodes.size

  expect mesh.rim_size == nodes.count(node => node.plunge == 0)
  expect sides.filter(side => not distinct.has((side.1, side.0)))
    == List.filled_by(mesh.rim_size, i => (i, (i + 1) % mesh.rim_size))
}

test "only nodes that are near each other are joined" {
  spacing = each(1..=90)
  nodes = grid.nodes(spacing)
  vectors = nodes.map(node => node.vector())
  least_cosine = (1.7 * F64(spacing)).to_radians().cos()
  for (from, to) in sides_of(Mesh(nodes)) { expect vectors[from].dot(vectors[to]) >= least_cosine }
}
