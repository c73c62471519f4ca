fn path(corners: [(Int, Int)]) -> List<Vector> {
  corners.map(((x, y)) => Vector { x: F64(x), y: F64(y) })
}

test "subdividing adds points that simplifying takes away again" {
  corner = path([(0, 0), (9, 0), (9, 6)])
  expect subdivided(corner, 3.0) == path([(0, 0), (3, 0), (6, 0), (9, 0), (9, 3), (9, 6)])
  expect simplified(subdivided(corner, 3.0), 0.1) == corner
  expect distances_along(corner) == [0.0, 9.0, 15.0]
}

test "rounding keeps an open line's ends, and keeps a ring closed" {
  expect rounded(path([(0, 0), (8, 0), (8, 8)]), 1) == path([(0, 0), (6, 0), (8, 2), (8, 8)])
  expect is_ring(rounded(path([(0, 0), (8, 0), (8, 8), (0, 0)]), 3))
}

test "a straight line across the sheet makes a contour, and a speck doesn't" {
  expect to_contour(path([(0, 50), (600, 50)]), 100)?.points.size == 3
  expect to_contour(path([(5, 5), (5, 5), (5, 5), (5, 5)]), 100) is none
  expect to_contour([], 100) is none
}
