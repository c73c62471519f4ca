// The sheet, cut into square cells that are numbered in rows from the top left.
import ./sheet { Height, Point }

pub const cell_size = 40
pub const cell_meters: F64 = F64(cell_size / sheet.per_meter)
pub const columns = sheet.width / cell_size
pub const rows = sheet.depth / cell_size
pub const cell_count = columns * rows

pub type Cell = Int where 0 <= it < cell_count

// The height of each cell.
pub type Ground = List<Height> where it.size == cell_count

pub fn cell_at(point: Point) -> Cell {
  min(point.y / cell_size, rows - 1) * columns + min(point.x / cell_size, columns - 1)
}

pub fn center_of(cell: Cell) -> Point {
  claim cell_at(result) == cell

  Point {
    x: cell % columns * cell_size + cell_size / 2,
    y: cell / columns * cell_size + cell_size / 2,
  }
}

pub proof fn a_point_is_in_its_cell(point: Point) {
  spec center = center_of(cell_at(point))
  claim (center.x - point.x).abs() <= cell_size / 2 and (center.y - point.y).abs() <= cell_size / 2
}

pub proof fn its_own_cell_is_nearest(point: Point, other: Cell) {
  spec (own, far) = (center_of(cell_at(point)), center_of(other))
  claim point.squared_distance_to(own) <= point.squared_distance_to(far)

  nearer_is_less_when_squared(own.x - point.x, far.x - point.x)
  nearer_is_less_when_squared(own.y - point.y, far.y - point.y)
}

proof fn nearer_is_less_when_squared(near: Int, far: Int) {
  require near.abs() <= far.abs()
  claim near * near <= far * far
}

// Whether a cell's middle is one of those round a point, of which there are up to four.
pub fn is_close_to(point: Point, cell: Cell) -> Bool {
  center = center_of(cell)
  (center.x - point.x).abs() < cell_size and (center.y - point.y).abs() < cell_size
}

pub fn cells_close_to(point: Point) -> List<Cell> {
  claim every cell: Cell { result.has(cell) == is_close_to(point, cell) }

  corner = cell_at(Point { x: max(point.x - cell_size / 2, 0), y: max(point.y - cell_size / 2, 0) })
  var found = List<Cell>()
  for step in [0, 1, columns, columns + 1] {
    if Cell.of(corner + step) is some(cell) and is_close_to(point, cell) { found.push(cell) }
  }

  found
}

// The bottom row is where the water comes from.
pub fn is_open_sea(cell: Cell) -> Bool { cell >= cell_count - columns }

// Water passes between cells that share a side. It doesn't squeeze between corners.
pub spec fn share_a_side(a: Cell, b: Cell) -> Bool {
  (a / columns - b / columns).abs() + (a % columns - b % columns).abs() == 1
}

pub fn neighbors(cell: Cell) -> List<Cell> {
  claim every other in result { share_a_side(cell, other) }
  claim every other: Cell {
    if share_a_side(cell, other) { result.has(other) }
  }

  var found = List<Cell>()
  if cell >= columns { found.push(cell - columns) }
  if cell % columns > 0 { found.push(cell - 1) }
  if cell % columns < columns - 1 { found.push(cell + 1) }
  if cell + columns < cell_count { found.push(cell + columns) }
  found
}

expect cell_at(Point { x: 85, y: 45 }) == 152
expect cell_at(Point { x: 6000, y: 4000 }) == 14_999
expect neighbors(150) == [0, 151, 300]
