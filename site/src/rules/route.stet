// The way that the water takes to a house, as it's shown.
import ./flood { Flood }
import ./grid { Cell }

const cells_offshore = 6

// It starts a little way off today's shore, and ends at the cell.
pub fn to(cell: Cell, flood: Flood) -> List<Cell> {
  way = flood.way_back(cell)
  shore = way.find_where(it => flood.arrivals[it].level < 0) else way.size

  // The spill point of a house on the sea bed may itself be offshore.
  spill = way.find(flood.arrivals[cell].spill) else panic("the way passes its spill point")
  way[..min(max(shore, spill) + cells_offshore, way.size)].reversed()
}
