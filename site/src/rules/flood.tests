import ./grid { columns, rows }
import ./marshes { level_wall }
import ./shapes { place }

fn cell(column: Int, row: Int) -> Cell { row * columns + column }

// A plateau at 3 m, with the sea in the bottom ten rows.
fn plateau() -> Ground {
  List.filled_by(cell_count, i => if i / columns >= 90 { Height(-100) } else { Height(300) })
}

fn dig(edit ground: Ground, left: Int, top: Int, right: Int, bottom: Int, height: Height) {
  for row in top..=bottom {
    for column in left..=right { ground[cell(column, row)] = height }
  }
}

test "a low yard stays dry until the sea tops the lower of two gaps" {
  var ground: Ground = plateau()
  dig(edit ground, 10, 50, 60, 88, -50)
  dig(edit ground, 20, 89, 20, 89, 180)
  dig(edit ground, 55, 89, 55, 89, 140)
  flood = Flood.over(ground)
  yard = cell(20, 87)
  expect not flood.is_wet(yard, 139) and flood.is_wet(yard, 140)
  expect flood.arrivals[yard].spill == cell(55, 89)
  expect flood.way_back(yard).has(cell(55, 89)) and not flood.way_back(yard).has(cell(20, 89))
}

test "behind two ridges, the higher one is in control, whichever comes first" {
  (outer, inner) = each((120, 160), (160, 120))
  var ground: Ground = plateau()
  dig(edit ground, 30, 60, 30, 89, 0)
  dig(edit ground, 30, 85, 30, 85, outer)
  dig(edit ground, 30, 70, 30, 70, inner)
  arrival = Flood.over(ground).arrivals[cell(30, 60)]
  expect arrival.level == 160
  expect arrival.spill == cell(30, if outer == 160 { 85 } else { 70 })
}

test "water doesn't pass between corners, or round the sheet's sides" {
  var ground: Ground = plateau()
  dig(edit ground, 0, 80, 0, 89, 0)
  dig(edit ground, 1, 79, 1, 79, 0)
  dig(edit ground, 149, 79, 149, 80, 0)
  flood = Flood.over(ground)
  expect flood.arrivals[cell(0, 80)].level == 0
  expect [cell(1, 79), cell(149, 79), cell(149, 80)].all(it => flood.arrivals[it].level == 300)
}

type Column = Int where 0 <= it < 15
type Row = Int where 0 <= it < 10
type Step = Int where 0 <= it <= 3
data Pit { column: Column, row: Row, wide: Column, long: Row, step: Step }

// Pours water from the bottom row at one level, with no thought for the order.
fn pour(ground: Ground, level: Height) -> List<Bool> {
  var is_wet = List.filled(cell_count, false)
  var waiting = List.filled_by(columns, column => (column, rows - 1))
  while waiting.pop() is some((x, y)) {
    if not (0 <= x < columns and 0 <= y < rows) { continue }
    if is_wet[cell(x, y)] or ground[cell(x, y)] > level { continue }
    is_wet[cell(x, y)] = true
    waiting.extend([(x + 1, y), (x - 1, y), (x, y + 1), (x, y - 1)])
  }

  is_wet
}

test "the wet cells are those that a plain pour wets" (pits: [Pit; 8], step: Step) {
  var ground: Ground = plateau()
  for pit in pits {
    (left, top) = (pit.column * 10, pit.row * 10)
    right = min(left + pit.wide * 10, columns - 1)
    dig(edit ground, left, top, right, min(top + pit.long * 10, rows - 1), pit.step * 100)
  }

  flood = Flood.over(ground)
  expect List.filled_by(cell_count, it => flood.is_wet(it, step * 100)) == pour(ground, step * 100)
}

// It's flat at 0 m, so the walls alone decide.
fn flats() -> Ground { List.filled(cell_count, 0) }

test "the higher of two walls in a row is in control, and the later one if they tie" {
  (outer, inner, wall) = each<(Height, Height, Size)>((120, 160, 1), (160, 120, 0), (160, 160, 1))
  north = each(101.0, 140.0)
  walls = [
    level_wall(outer, [(1.0, 100.0), (599.0, 100.0)]),
    level_wall(inner, [(1.0, north), (599.0, north)]),
  ]

  flood = Flood.over(flats(), Barriers.of(walls))
  spill = flood.spill_for(cell(30, 10))
  expect flood.arrivals[cell(30, 10)].level == 160 and spill.level == 160

  // Two that are between the same cells are topped together.
  expect spill.wall == if outer == inner and north == 101.0 { 0 } else { wall }
}

test "a wall isn't named if the water gets round it, even if it's just as high as the gap" {
  var ground: Ground = plateau()
  dig(edit ground, 10, 50, 60, 88, 0)
  dig(edit ground, 20, 89, 20, 89, 150)
  walls = [level_wall(each(100, 150, 200), [(1.0, 100.0), (200.0, 100.0)])]
  expect Flood.over(ground, Barriers.of(walls)).spill_for(cell(20, 60))
    == Spill { at: place(82.0, 42.0), level: 150, wall: none }
}

test "a wall is named for a yard that it closes, even where it runs on to ground that's as high" {
  var ground: Ground = flats()
  dig(edit ground, 0, 0, 149, 50, 150)
  walls = [level_wall(150, [(100.0, 300.0), (100.0, 100.0), (200.0, 100.0), (200.0, 300.0)])]
  expect Flood.over(ground, Barriers.of(walls)).spill_for(cell(37, 60)).wall == 0
}
