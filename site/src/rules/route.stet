// The way that the water takes to a house, as it's shown.
import ./barriers { Barriers }
import ./flood { Flood }
import ./grid { Cell }
import ./sheet { Height }

const cells_offshore = 6

// It starts a little way off today's shore, and ends at the cell.
pub fn to(cell: Cell, flood: Flood) -> List<Cell> {
  way = flood.way_back(cell)
  shore = way.find_where(it => flood.arrivals[it].level < 0) else way.size

  // The spill point of a house on the sea bed may itself be offshore.
  spill = way.find(flood.arrivals[cell].spill) else panic("the way passes its spill point")

  // So may a wall that's under the sea.
  var outer_wall = 0
  for i in 1..way.size {
    if not flood.barriers.between(way[i - 1], way[i]).is_empty() { outer_wall = i }
  }

  way[..min(max(max(shore, spill), outer_wall) + cells_offshore, way.size)].reversed()
}

// A wall that the water goes over. It's `step` cells along the way, which needn't be a whole
// number.
pub data Hurdle { wall: Size, step: F64, height: Height }

// They're in the order that the water meets them. One on a cell's middle is listed once.
pub fn hurdles_on(way: [Cell], barriers: Barriers) -> List<Hurdle> {
  var hurdles = List<Hurdle>()
  for i in 1..way.size {
    start = grid.center_of(way[i - 1])
    for crossing in barriers.between(way[i - 1], way[i]) {
      along = (crossing.at.x - start.x).abs() + (crossing.at.y - start.y).abs()
      step = F64(i - 1) + F64(along) / F64(grid.cell_size)
      hurdle = Hurdle { wall: crossing.piece.wall, step, height: crossing.height }
      if not hurdles.has(hurdle) { hurdles.push(hurdle) }
    }
  }

  hurdles.sort_with((a, b) => a.step < b.step)
  hurdles
}
