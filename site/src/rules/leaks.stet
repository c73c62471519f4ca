// Water that the contours let in by a way that's too narrow for the grid. It starts in each zone
// that's surely under water, and spreads from there as the sea does.
import ./flood { Flood }
import ./grid { Cell, Ground, cell_count, share_a_side }
import ./sheet { Height }
import ./zones { Zones }

// Whether these cells lead side by side to one that's surely under water, with none above the sea.
pub spec fn is_leak(zones: Zones, ground: Ground, way: [Cell], sea_level: Height) -> Bool {
  way.size > 0
    and zones.is_surely_under(zones.zone_at(grid.center_of(way[way.size - 1])), sea_level)
    and (every i in 1..way.size { share_a_side(way[i], way[i - 1]) })
    and every cell in way { ground[cell] <= sea_level }
}

pub spec fn has_leak(zones: Zones, ground: Ground, cell: Cell, sea_level: Height) -> Bool {
  any way: List<Cell> { is_leak(zones, ground, way, sea_level) and way[0] == cell }
}

// A cell from which the water hasn't spread since it got there at this level.
data Edge { cell: Cell, level: Height }

fn is_lower(a: Edge, b: Edge) -> Bool { a.level < b.level }

type Search { levels: List<Height>, edges: Heap<Edge> }

// For each cell, the lowest level at which water gets there, from the sea or by a leak. The search
// starts from the flood's own levels, so it visits only the cells that a leak gets to sooner.
pub fn lowest_levels(flood: Flood, zones: Zones, zone_of_cell: [Size]) -> List<Height> {
  proved require zone_of_cell == zones.of_every_cell()

  sure_levels = List.filled_by(zones.all.size, zone => zones.sure_level(zone))
  var search = Search { levels: flood.arrivals.map(arrival => arrival.level), edges: Heap() }
  for cell, zone in zone_of_cell {
    if sure_levels[zone] is some(level) { search.pour(flood.ground, cell, level) }
  }

  while search.edges.pop(is_lower) is some(edge) {
    for cell in grid.neighbors(edge.cell) { search.pour(flood.ground, cell, edge.level) }
  }

  search.levels
}

// Offers a cell water that comes at this level, or later if the cell is higher.
fn Search.pour(edit self, ground: Ground, cell: Cell, sea_level: Height) {
  level = max(sea_level, ground[cell])
  if level >= @levels[cell] { return }
  @levels[cell] = level
  @edges.push(Edge { cell, level }, is_lower)
}
