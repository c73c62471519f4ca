part of leaks

// A level is lower than the flood's only where there's a leak at that level.
spec fn Search.is_sound(self, flood: Flood, zones: Zones) -> Bool {
  @levels.size == cell_count
    and (every edge in @edges.items() { has_leak(zones, flood.ground, edge.cell, edge.level) })
    and every cell in 0..cell_count {
      @levels[cell] == flood.arrivals[cell].level
        or (@levels[cell] < flood.arrivals[cell].level
          and has_leak(zones, flood.ground, cell, @levels[cell]))
    }
}

// Each cell that could lower a neighbor is waiting its turn, apart from the one whose turn it is.
spec fn Search.has_every_edge_but(self, ground: Ground, current: Edge?) -> Bool {
  @levels.size == cell_count and every a in 0..cell_count {
    every b in 0..cell_count {
      edge = Edge { cell: a, level: @levels[a] }
      if share_a_side(a, b) and @levels[b] > max(@levels[a], ground[b]) {
        current == edge or @edges.items().has(edge)
      }
    }
  }
}

// The water has started in every cell that's surely under it, and has spread as far as it can.
spec fn is_settled(levels: [Height], zones: Zones, ground: Ground) -> Bool {
  levels.size == cell_count
    and has_started(levels, zones, ground, cell_count)
    and every a in 0..cell_count {
      every b in 0..cell_count {
        if share_a_side(a, b) { levels[b] <= max(levels[a], ground[b]) }
      }
    }
}

spec fn has_started(levels: [Height], zones: Zones, ground: Ground, first: Int) -> Bool {
  levels.size == cell_count and every cell in 0..cell_count {
    every sea_level: Height {
      if cell < first and zones.is_surely_under(zones.zone_at(grid.center_of(cell)), sea_level) {
        levels[cell] <= max(sea_level, ground[cell])
      }
    }
  }
}

proof fn settled_water_takes_every_leak(
  levels: [Height],
  zones: Zones,
  ground: Ground,
  way: [Cell],
  sea_level: Height,
) {
  require is_settled(levels, zones, ground) and is_leak(zones, ground, way, sea_level)
  claim levels[way[0]] <= sea_level

  if way.size > 1 {
    settled_water_takes_every_leak(levels, zones, ground, way[1..], sea_level)
  }
}

pub proof fn a_leak_starts(zones: Zones, ground: Ground, cell: Cell, sea_level: Height) {
  require zones.is_surely_under(zones.zone_at(grid.center_of(cell)), sea_level)
  claim has_leak(zones, ground, cell, max(sea_level, ground[cell]))

  a_way_is_a_leak(zones, ground, Way { cells: [cell] }, max(sea_level, ground[cell]))
}

proof fn a_leak_spreads(zones: Zones, ground: Ground, edge: Edge, cell: Cell) {
  require has_leak(zones, ground, edge.cell, edge.level) and share_a_side(edge.cell, cell)

  spec level = max(edge.level, ground[cell])
  claim has_leak(zones, ground, cell, level)

  prove every way: Way {
    if is_leak(zones, ground, way.cells, edge.level) and way.cells[0] == edge.cell {
      has_leak(zones, ground, cell, level)
    }
  } by {
    a_way_is_a_leak(zones, ground, Way { cells: [cell] + way.cells }, level)
  }
}

proof fn a_way_is_a_leak(zones: Zones, ground: Ground, way: Way, sea_level: Height) {
  require is_leak(zones, ground, way.cells, sea_level)
  claim has_leak(zones, ground, way.cells[0], sea_level)
}

proof fn levels_are_lowest(
  search: Search,
  flood: Flood,
  zones: Zones,
  cell: Cell,
  sea_level: Height,
) {
  spec (levels, ground) = (search.levels, flood.ground)

  require search.is_sound(flood, zones) and is_settled(levels, zones, ground)

  claim (levels[cell] <= sea_level)
    == (flood.is_wet(cell, sea_level) or has_leak(zones, ground, cell, sea_level))

  prove every way: Way {
    if is_leak(zones, ground, way.cells, sea_level) { levels[way.cells[0]] <= sea_level }
  } by {
    settled_water_takes_every_leak(levels, zones, ground, way.cells, sea_level)
  }
}
