fn values_with(inside: [Cell]) -> List<F64> {
  List.filled_by(cell_count, cell => if inside.any(it => it == cell) { 1.0 } else { -1.0 })
}

// Counts the rings' crossings on a walk to the left.
pub fn is_enclosed(place: Vector, rings: [List<Vector>]) -> Bool {
  var is_inside = false
  for ring in rings {
    for i in 1..ring.size {
      (a, b) = (ring[i - 1], ring[i])
      if (a.y <= place.y) == (b.y <= place.y) { continue }
      if a.x + (b.x - a.x) * (place.y - a.y) / (b.y - a.y) < place.x { is_inside = not is_inside }
    }
  }

  is_inside
}

test "one cell gets a diamond, and cells that meet at a corner get one each" {
  [ring] = around(values_with([151])) else panic("there should be one ring")
  expect ring[1..].map(it => (it.x, it.y)) == [(4.0, 6.0), (6.0, 8.0), (8.0, 6.0), (6.0, 4.0)]
  expect around(values_with([151, 302])).size == 2
  expect around(values_with([])).is_empty()
}

test "the rings enclose just the cells above zero" (pattern: [Bool; 16], is_at_end: Bool) {
  first = if is_at_end { cell_count - 3 * columns - 4 } else { 0 }
  cells = List.filled_by(16, i => Cell(first + i / 4 * columns + i % 4))
  inside = cells.filter(cell => pattern[cells.find(cell) else 0])
  rings = around(values_with(inside))
  for cell in cells {
    expect is_enclosed(grid.center_of(cell).in_meters(), rings) == inside.has(cell)
  }
}
