part of flood

spec fn is_waiting(edges: [Edge], cell: Int) -> Bool {
  any edge in edges { edge.cell == cell }
}

// What's been found so far keeps a Flood's claims, with the sea standing at this level.
spec fn Search.is_sound(self, ground: Ground, sea_level: Int) -> Bool {
  @arrivals.size == cell_count
    and @is_found.size == cell_count
    and is_heap(@edges.items(), spreads_sooner)
    and (every edge in @edges.items() {
      @is_found[edge.cell]
        and @arrivals[edge.cell].level == edge.level >= sea_level
        and edge.ground == ground[edge.cell]
    })
    and (every cell in 0..cell_count {
      if is_open_sea(cell) { @is_found[cell] }
    })
    and (every cell in 0..cell_count {
      if @is_found[cell] {
        is_fed(ground, @arrivals, cell)
          and @is_found[@arrivals[cell].from]
          and 0 <= @arrivals[cell].turn <= @turns
          and @arrivals[cell].level <= max(sea_level, ground[cell])
      }
    })
    and @fills_one_hollow_at_a_time(ground)
    and every a in 0..cell_count {
      every b in 0..cell_count {
        if share_a_side(a, b) and @is_found[a] and @is_found[b] {
          @arrivals[b].level <= max(@arrivals[a].level, ground[b])
        }
      }
    }
}

// The lowest ground spreads first, so all the sheltered cells that are waiting came in one way.
spec fn Search.fills_one_hollow_at_a_time(self, ground: Ground) -> Bool {
  (every edge in @edges.items() {
    if edge.ground < edge.level { @is_filling_from(edge) }
  })
    and every a in 0..cell_count {
      every b in 0..cell_count {
        if @is_found[a] and @is_found[b] and are_in_one_hollow(ground, @arrivals, a, b) {
          @arrivals[a].spill == @arrivals[b].spill
        }
      }
    }
}

spec fn Search.is_filling_from(self, edge: Edge) -> Bool {
  every other in @edges.items() {
    if other.ground < other.level { @arrivals[other.cell].spill == @arrivals[edge.cell].spill }
  }
}

// Each cell that has a dry neighbor is waiting its turn, apart from the one whose turn it is.
spec fn Search.has_every_edge_but(self, current: Int) -> Bool {
  @is_found.size == cell_count and every a in 0..cell_count {
    every b in 0..cell_count {
      if share_a_side(a, b) and @is_found[a] and not @is_found[b] {
        a == current or is_waiting(@edges.items(), a)
      }
    }
  }
}

spec fn Search.is_spreading_from(self, ground: Ground, edge: Edge) -> Bool {
  @is_sound(ground, edge.level)
    and @has_every_edge_but(edge.cell)
    and @is_found[edge.cell]
    and @arrivals[edge.cell].level == edge.level
    and @is_filling_from(edge)
}

// Once no edge is left, every cell has been found, since the one below it has.
proof fn all_are_found(is_found: [Bool], cell: Cell) {
  require is_found.size == cell_count
  require every sea in 0..cell_count {
    if is_open_sea(sea) { is_found[sea] }
  }

  require every a in 0..cell_count {
    every b in 0..cell_count {
      if share_a_side(a, b) and is_found[a] { is_found[b] }
    }
  }

  claim is_found[cell]
  decreases cell_count - cell

  if not is_open_sea(cell) { all_are_found(is_found, cell + grid.columns) }
}
