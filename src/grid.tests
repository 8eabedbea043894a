expect nodes(90).map(node => "{node.trend.to_int(:down)}/{node.plunge.to_int(:down)}")
  == ["0/0", "90/0", "180/0", "270/0", "0/90"]

test "no node comes twice" {
  all = nodes(each(1..=90))
  expect Set.of(all.map(node => (node.trend.units, node.plunge.units))).size == all.size
}

test "every axis is within one spacing of a node" (axis: Axis, spacing: Spacing) {
  least_cosine = F64(spacing).to_radians().cos()
  expect nodes(spacing).any(node => node.vector().dot(axis.vector()) >= least_cosine)
}
