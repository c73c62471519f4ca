// The cell that stands for a house, which is on its side of every line and every wall.
import ./grid { Cell }
import ./segment { Segment }
import ./sheet { Point }
import ./walls { Wall }
import ./zones { Zones }

// Whether one can walk straight from a place to a cell's middle without meeting a wall.
pub fn can_reach(point: Point, cell: Cell, walls: [Wall]) -> Bool {
  walls.all(wall => wall.is_clear_of(Segment { from: point, to: grid.center_of(cell) }))
}

// Whether a cell is one of the four round a place, in its zone and on its side of every wall.
pub spec fn suits(point: Point, cell: Cell, zones: Zones, walls: [Wall]) -> Bool {
  grid.is_close_to(point, cell)
    and zones.has_in_one_zone(point, cell)
    and can_reach(point, cell, walls)
}

// It's the nearest that suits. If none does, it's the one that the place would have with no walls.
pub fn cell_for(point: Point, zones: Zones, walls: [Wall]) -> Cell {
  claim suits(point, result, zones, walls) or result == zones.cell_for(point)
  claim every cell: Cell {
    if suits(point, cell, zones, walls) {
      suits(point, result, zones, walls)
        and point.squared_distance_to(grid.center_of(result))
          <= point.squared_distance_to(grid.center_of(cell))
    }
  }

  claim if walls.is_empty() { result == zones.cell_for(point) }

  usual = zones.cell_for(point)
  if can_reach(point, usual, walls) { return usual }
  others = grid.cells_close_to(point).filter(cell => {
    zones.has_in_one_zone(point, cell) and can_reach(point, cell, walls)
  })

  others.min_by(cell => point.squared_distance_to(grid.center_of(cell))) else usual
}
