// The steps of Flood.over, which spreads the water one cell at a time, lowest first.
part of flood

// A cell at the water's edge, from which it hasn't spread yet.
data Edge { cell: Cell, level: Height, ground: Height }

// Of cells that flood at one level, the lowest goes first. So water that tops a ridge runs down to
// the bottom of the hollow behind it, and fills that from there.
fn spreads_sooner(a: Edge, b: Edge) -> Bool {
  a.level < b.level or (a.level == b.level and a.ground < b.ground)
}

// A flood that's partly worked out.
type Search { arrivals: List<Arrival>, is_found: List<Bool>, edges: Heap<Edge>, turns: Int = 0 }

fn Search.from_the_sea(ground: Ground) -> Search {
  claim result.is_sound(ground, sheet.lowest) and result.has_every_edge_but(-1)

  var arrivals = List.filled(cell_count, Arrival { level: 0, from: 0, spill: 0, turn: 0 })
  var edges = Heap<Edge>()
  for cell in cell_count - grid.columns..cell_count {
    invariant every edge in edges.items() {
      is_open_sea(edge.cell) and edge.cell < cell and edge.level == edge.ground == ground[edge.cell]
    }

    invariant every done in cell_count - grid.columns..cell { is_waiting(edges.items(), done) }

    arrivals[cell] = Arrival { level: ground[cell], from: cell, spill: cell, turn: 0 }
    add_edge(edit edges, Edge { cell, level: ground[cell], ground: ground[cell] })
  }

  Search { arrivals, is_found: List.filled_by(cell_count, cell => is_open_sea(cell)), edges }
}

fn add_edge(edit edges: Heap<Edge>, edge: Edge) {
  proved require is_heap(edges.items(), spreads_sooner)
  claim is_heap(edges.items(), spreads_sooner) and is_waiting(edges.items(), edge.cell)
  claim every it in edges.items() { it == edge or (old edges).items().has(it) }
  claim every cell: Cell {
    if is_waiting((old edges).items(), cell) { is_waiting(edges.items(), cell) }
  }

  edges.push(edge, spreads_sooner)
}

// Takes the edge that the rising sea gets to next.
fn take_edge(edit edges: Heap<Edge>) -> Edge? {
  proved require is_heap(edges.items(), spreads_sooner)
  claim is_heap(edges.items(), spreads_sooner)
  claim every it in edges.items() { (old edges).items().has(it) }
  claim if result is none { (old edges).items().is_empty() }
  claim if result is some(edge) {
    (old edges).items().has(edge) and every it in edges.items() { not spreads_sooner(it, edge) }
  }

  claim if result is some(edge) {
    every cell: Cell {
      if is_waiting((old edges).items(), cell) {
        cell == edge.cell or is_waiting(edges.items(), cell)
      }
    }
  }

  edges.pop(spreads_sooner)
}

// Lets the water into a dry cell from an edge beside it.
fn Search.enter(edit self, ground: Ground, edge: Edge, cell: Cell) {
  proved require @is_spreading_from(ground, edge)
  proved require share_a_side(edge.cell, cell) and not @is_found[cell]
  claim @is_spreading_from(ground, edge) and @is_found[cell]
  claim every other in 0..cell_count {
    if (old @is_found)[other] { @is_found[other] }
  }

  // This is why the first way in is the lowest: any other flooded neighbor is still waiting its
  // turn.
  prove every other in 0..cell_count {
    if @is_found[other] and share_a_side(other, cell) { @arrivals[other].level >= edge.level }
  }

  level = max(edge.level, ground[cell])
  spill = if ground[cell] >= edge.level { cell } else { @arrivals[edge.cell].spill }
  @turns += 1
  @arrivals[cell] = Arrival { level, from: edge.cell, spill, turn: @turns }
  @is_found[cell] = true
  add_edge(edit @edges, Edge { cell, level, ground: ground[cell] })
}

fn Search.spread(edit self, ground: Ground, edge: Edge) {
  proved require @is_spreading_from(ground, edge)
  claim @is_sound(ground, edge.level) and @has_every_edge_but(-1)

  beside = grid.neighbors(edge.cell)
  for i, cell in beside {
    invariant every done in beside[..i] { @is_found[done] }

    if not @is_found[cell] { @enter(ground, edge, cell) }
  }
}
