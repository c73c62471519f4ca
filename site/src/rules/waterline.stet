// The water as it's drawn, which creeps in a moment behind the sea's level.
import ./flood { Flood }
import ./grid { Cell }
import ./sheet { Height }

// Creeping water is shallow where it has just arrived, which also smooths its edge.
const depth_gained_per_turn = 0.12

// While there's a `front`, the water has only got to the cells up to that turn.
pub data Waterline { level: Height, front: Int? }

pub fn Waterline.covers(self, flood: Flood, cell: Cell) -> Bool {
  claim if result { flood.is_wet(cell, @level) }
  claim if @front is none { result == flood.is_wet(cell, @level) }

  flood.is_wet(cell, @level) and flood.arrivals[cell].turn <= (@front else Int.max_value())
}

// The depth in centimeters, which is negative where the water doesn't cover the cell.
pub fn Waterline.depth_at(self, flood: Flood, cell: Cell) -> F64 {
  claim if result > 0.0 { flood.is_wet(cell, @level) }

  depth = below_sea(flood, cell, @level)
  if not flood.is_wet(cell, @level) { return -depth.abs() }
  turn = @front else return depth
  min(depth, (F64(turn - flood.arrivals[cell].turn) + 0.5) * depth_gained_per_turn)
}

// Ground that's level with the sea counts as under it, hence the half.
pub fn below_sea(flood: Flood, cell: Cell, level: Height) -> F64 {
  F64(level - flood.ground[cell]) + 0.5
}
