// Water that the contours let in by a way that's too narrow for the grid. It starts in each zone
// that's surely under water, and spreads from there as the sea does.
import ./flood { Flood }
import ./grid { Cell, Ground, cell_count, share_a_side }
import ./sheet { Height }
import ./zones { Zones }

part proofs/leaks

// Whether these cells lead side by side to one that's surely under water, with none above the sea.
pub spec fn is_leak(zones: Zones, ground: Ground, way: [Cell], sea_level: Height) -> Bool {
  way.size > 0
    and zones.is_surely_under(zones.zone_at(grid.center_of(way[way.size - 1])), sea_level)
    and (every i in 1..way.size { share_a_side(way[i], way[i - 1]) })
    and every cell in way { ground[cell] <= sea_level }
}

// A proof can always add a cell to this, where a List could be full.
spec data Way { cells: [Cell] }

pub spec fn has_leak(zones: Zones, ground: Ground, cell: Cell, sea_level: Height) -> Bool {
  any way: Way {
    is_leak(zones, ground, way.cells, sea_level) and way.cells[0] == cell
  }
}

// A cell from which the water hasn't spread since it got there at this level.
data Edge { cell: Cell, level: Height }

fn is_lower(a: Edge, b: Edge) -> Bool { a.level < b.level }

type Search { levels: List<Height>, edges: Heap<Edge> }

// For each cell, the lowest level at which water gets there, from the sea or by a leak. The search
// starts from the flood's own levels, so it visits only the cells that a leak gets to sooner.
pub fn lowest_levels(flood: Flood, zones: Zones, zone_of_cell: [Size]) -> List<Height> {
  proved require zone_of_cell == zones.of_every_cell() and flood.barriers.walls.is_empty()
  claim result.size == cell_count
  claim every cell in 0..cell_count {
    every sea_level: Height {
      (result[cell] <= sea_level)
        == (flood.is_wet(cell, sea_level) or has_leak(zones, flood.ground, cell, sea_level))
    }
  }

  sure_levels = List.filled_by(zones.all.size, zone => zones.sure_level(zone))
  var search = Search { levels: flood.arrivals.map(arrival => arrival.level), edges: Heap() }
  for cell, zone in zone_of_cell {
    invariant search.is_sound(flood, zones) and search.has_every_edge_but(flood.ground, none)
    invariant has_started(search.levels, zones, flood.ground, cell)

    level = sure_levels[zone] else continue
    proof a_leak_starts(zones, flood.ground, cell, level)
    search.pour(flood.ground, cell, level)
  }

  loop {
    invariant search.is_sound(flood, zones) and search.has_every_edge_but(flood.ground, none)
    invariant has_started(search.levels, zones, flood.ground, cell_count)

    edge = search.edges.pop(is_lower) else break
    beside = grid.neighbors(edge.cell)
    for i, cell in beside {
      invariant search.is_sound(flood, zones) and search.has_every_edge_but(flood.ground, edge)
      invariant every done in beside[..i] {
        search.levels[done] <= max(edge.level, flood.ground[done])
      }

      proof a_leak_spreads(zones, flood.ground, edge, cell)
      search.pour(flood.ground, cell, edge.level)
    }
  }

  prove every cell in 0..cell_count {
    every sea_level: Height {
      (search.levels[cell] <= sea_level)
        == (flood.is_wet(cell, sea_level) or has_leak(zones, flood.ground, cell, sea_level))
    }
  } by {
    levels_are_lowest(search, flood, zones, cell, sea_level)
  }

  search.levels
}

// Offers a cell water that comes at this level, or later if the cell is higher.
fn Search.pour(edit self, ground: Ground, cell: Cell, sea_level: Height) {
  level = max(sea_level, ground[cell])
  if level >= @levels[cell] { return }
  @levels[cell] = level
  @edges.push(Edge { cell, level }, is_lower)
}
