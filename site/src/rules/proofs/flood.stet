part of flood

spec fn is_waiting(edges: [Edge], cell: Int, beyond: Cell?) -> Bool {
  any edge in edges { edge.cell == cell and edge.beyond == beyond }
}

// An edge is a cell that the water has got to, or else a wall beside one that may hold it back.
spec fn Search.is_edge(self, ground: Ground, barriers: Barriers, edge: Edge) -> Bool {
  level = @arrivals[edge.cell].level
  @is_found[edge.cell]
    and if edge.beyond is some(cell) {
      share_a_side(edge.cell, cell)
        and edge.level == edge.ground == barriers.height(edge.cell, cell)
        and may_hold(edge.level, level, ground[cell])
    } else {
      edge.level == level and edge.ground == ground[edge.cell]
    }
}

// What's been found so far keeps a Flood's claims, with the sea standing at this level.
spec fn Search.is_sound(self, ground: Ground, barriers: Barriers, sea_level: Int) -> Bool {
  @arrivals.size == cell_count
    and @is_found.size == cell_count
    and is_heap(@edges.items(), spreads_sooner)
    and (every edge in @edges.items() {
      @is_edge(ground, barriers, edge) and edge.level >= sea_level
    })
    and (every cell in 0..cell_count {
      if is_open_sea(cell) { @is_found[cell] }
    })
    and (every cell in 0..cell_count {
      if @is_found[cell] {
        is_fed(ground, barriers, @arrivals, cell)
          and @is_found[@arrivals[cell].from]
          and 0 <= @arrivals[cell].turn <= @turns
          and @arrivals[cell].level <= max(sea_level, ground[cell])
      }
    })
    and @fills_one_hollow_at_a_time(ground, barriers)
    and every a in 0..cell_count {
      every b in 0..cell_count {
        if share_a_side(a, b) and @is_found[a] and @is_found[b] {
          @arrivals[b].level <= max(@arrivals[a].level, threshold(ground, barriers, a, b))
        }
      }
    }
}

// The lowest ground spreads first, so all the sheltered cells that are waiting came in one way.
spec fn Search.fills_one_hollow_at_a_time(self, ground: Ground, barriers: Barriers) -> Bool {
  (every edge in @edges.items() {
    if edge.ground < edge.level { @is_filling_from(edge) }
  })
    and every a in 0..cell_count {
      every b in 0..cell_count {
        if @is_found[a] and @is_found[b] and are_in_one_hollow(ground, barriers, @arrivals, a, b) {
          @arrivals[a].spill == @arrivals[b].spill
        }
      }
    }
}

spec fn Search.is_filling_from(self, edge: Edge) -> Bool {
  every other in @edges.items() {
    if other.ground < other.level { @arrivals[other.cell].spill == @arrivals[edge.cell].spill }
  }
}

// Whether the water has got to a cell, or waits at a wall to get there from this neighbor.
spec fn Search.has_tried(self, from: Cell, to: Cell) -> Bool {
  @is_found.size == cell_count and (@is_found[to] or is_waiting(@edges.items(), from, to))
}

// Each way into a dry cell from a wet one is waiting its turn, apart from those whose turn it is.
spec fn Search.has_every_edge_but(self, current: Edge?) -> Bool {
  @is_found.size == cell_count and every a in 0..cell_count {
    every b in 0..cell_count {
      if share_a_side(a, b) and @is_found[a] and not @has_tried(a, b) {
        is_waiting(@edges.items(), a, none)
          or (current is some(edge)
            and edge.cell == a
            and (edge.beyond is none or edge.beyond == b))
      }
    }
  }
}

spec fn Search.is_spreading_from(self, ground: Ground, barriers: Barriers, edge: Edge) -> Bool {
  @is_sound(ground, barriers, edge.level)
    and @has_every_edge_but(edge)
    and @is_edge(ground, barriers, edge)
    and if edge.beyond is none {
      @is_filling_from(edge)
    } else {
      every other in @edges.items() { other.ground >= other.level }
    }
}

// Once no edge is left, every cell has been found, since the one below it has.
proof fn all_are_found(is_found: [Bool], cell: Cell) {
  require is_found.size == cell_count
  require every sea in 0..cell_count {
    if is_open_sea(sea) { is_found[sea] }
  }

  require every a in 0..cell_count {
    every b in 0..cell_count {
      if share_a_side(a, b) and is_found[a] { is_found[b] }
    }
  }

  claim is_found[cell]
  decreases cell_count - cell

  if not is_open_sea(cell) { all_are_found(is_found, cell + grid.columns) }
}
