// The steps of Flood.over, which spreads the water one cell at a time, lowest first.
part of flood

// A cell at the water's edge, from which it hasn't spread yet. If it has a cell `beyond`, it stands
// for a wall between the two that the sea has yet to top, and its level and ground are that wall's.
data Edge { cell: Cell, level: Height, ground: Height, beyond: Cell? = none }

// Of cells that flood at one level, the lowest goes first. So water that tops a ridge runs down to
// the bottom of the hollow behind it, and fills that from there. A wall goes before ground that's
// just as high, so that it's named for a hollow that it runs round on to higher ground.
fn spreads_sooner(a: Edge, b: Edge) -> Bool {
  if a.level != b.level { return a.level < b.level }
  if a.ground != b.ground { return a.ground < b.ground }
  a.beyond is not none and b.beyond is none
}

// A flood that's partly worked out.
type Search { arrivals: List<Arrival>, is_found: List<Bool>, edges: Heap<Edge>, turns: Int = 0 }

fn Search.from_the_sea(ground: Ground, barriers: Barriers) -> Search {
  claim result.is_sound(ground, barriers, sheet.lowest) and result.has_every_edge_but(none)

  var arrivals = List.filled(cell_count, Arrival { level: 0, from: 0, spill: 0, turn: 0 })
  var edges = Heap<Edge>()
  for cell in cell_count - grid.columns..cell_count {
    invariant every edge in edges.items() {
      is_open_sea(edge.cell)
        and edge.cell < cell
        and edge.level == edge.ground == ground[edge.cell]
        and edge.beyond is none
    }

    invariant every done in cell_count - grid.columns..cell {
      is_waiting(edges.items(), done, none)
    }

    arrivals[cell] = Arrival { level: ground[cell], from: cell, spill: cell, turn: 0 }
    add_edge(edit edges, Edge { cell, level: ground[cell], ground: ground[cell] })
  }

  Search { arrivals, is_found: List.filled_by(cell_count, cell => is_open_sea(cell)), edges }
}

fn add_edge(edit edges: Heap<Edge>, edge: Edge) {
  proved require is_heap(edges.items(), spreads_sooner)
  claim is_heap(edges.items(), spreads_sooner) and is_waiting(edges.items(), edge.cell, edge.beyond)
  claim every it in edges.items() { it == edge or (old edges).items().has(it) }
  claim every cell: Cell, beyond: Cell? {
    if is_waiting((old edges).items(), cell, beyond) { is_waiting(edges.items(), cell, beyond) }
  }

  edges.push(edge, spreads_sooner)
}

// Takes the edge that the rising sea gets to next.
fn take_edge(edit edges: Heap<Edge>) -> Edge? {
  proved require is_heap(edges.items(), spreads_sooner)
  claim is_heap(edges.items(), spreads_sooner)
  claim every it in edges.items() { (old edges).items().has(it) }
  claim if result is none { (old edges).items().is_empty() }
  claim if result is some(edge) {
    (old edges).items().has(edge) and every it in edges.items() { not spreads_sooner(it, edge) }
  }

  claim if result is some(edge) {
    every cell: Cell, beyond: Cell? {
      if is_waiting((old edges).items(), cell, beyond) {
        (cell == edge.cell and beyond == edge.beyond) or is_waiting(edges.items(), cell, beyond)
      }
    }
  }

  edges.pop(spreads_sooner)
}

// Lets the water into a dry cell from an edge beside it, which is high enough for any wall between.
fn Search.enter(edit self, ground: Ground, barriers: Barriers, edge: Edge, cell: Cell) {
  proved require @is_spreading_from(ground, barriers, edge)
  proved require share_a_side(edge.cell, cell) and not @is_found[cell]
  proved require if edge.beyond is none {
    not may_hold(barriers.height(edge.cell, cell), edge.level, ground[cell])
  } else {
    edge.beyond == cell
  }

  claim @is_sound(ground, barriers, edge.level) and @has_every_edge_but(edge) and @is_found[cell]
  claim if edge.beyond is none { @is_spreading_from(ground, barriers, edge) }
  claim every other in 0..cell_count {
    if old @has_tried(edge.cell, other) { @has_tried(edge.cell, other) }
  }

  // This is why the first way in is the lowest: any other is still waiting its turn.
  prove every other in 0..cell_count {
    if @is_found[other] and share_a_side(other, cell) {
      max(@arrivals[other].level, barriers.height(other, cell)) >= edge.level
    }
  }

  // A neighbor that's in the same hollow has no wall in the way, so it's one that is being filled.
  prove every other in 0..cell_count {
    barriers.height(other, cell) == barriers.height(cell, other)
  } by {
    walls_hold_both_ways(barriers, other, cell)
  }

  prove every other in 0..cell_count {
    if @is_found[other]
        and share_a_side(other, cell)
        and threshold(ground, barriers, cell, other) < @arrivals[other].level {
      edge.beyond is none and @arrivals[other].spill == @arrivals[edge.cell].spill
    }
  }

  level = max(edge.level, ground[cell])
  is_highest = edge.beyond is not none or ground[cell] >= edge.level
  spill = if is_highest { cell } else { @arrivals[edge.cell].spill }
  @turns += 1
  @arrivals[cell] = Arrival { level, from: edge.cell, spill, turn: @turns }
  @is_found[cell] = true
  add_edge(edit @edges, Edge { cell, level, ground: ground[cell] })
}

// Whether a wall of this height would be the spill point for the ground behind it.
fn may_hold(wall: Height, sea_level: Height, ground: Height) -> Bool {
  wall >= sea_level and wall > ground
}

fn Search.spread(edit self, ground: Ground, barriers: Barriers, edge: Edge) {
  proved require @is_spreading_from(ground, barriers, edge) and edge.beyond is none
  claim @is_sound(ground, barriers, edge.level) and @has_every_edge_but(none)

  beside = grid.neighbors(edge.cell)
  for i, cell in beside {
    invariant @is_spreading_from(ground, barriers, edge)
    invariant every done in beside[..i] { @has_tried(edge.cell, done) }

    if @is_found[cell] { continue }
    wall = barriers.height(edge.cell, cell)
    if may_hold(wall, edge.level, ground[cell]) {
      add_edge(edit @edges, Edge { cell: edge.cell, level: wall, ground: wall, beyond: cell })
    } else {
      @enter(ground, barriers, edge, cell)
    }
  }
}

// The sea tops a wall, though the water may have got round to the cell beyond it by now.
fn Search.overflow(edit self, ground: Ground, barriers: Barriers, edge: Edge, cell: Cell) {
  proved require @is_spreading_from(ground, barriers, edge) and edge.beyond == cell
  claim @is_sound(ground, barriers, edge.level) and @has_every_edge_but(none)

  if not @is_found[cell] { @enter(ground, barriers, edge, cell) }
}
