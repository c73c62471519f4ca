// Spreads a rising sea inward over the ground and the walls, and records how it first gets to each
// cell.
import ./barriers { Barriers, walls_hold_both_ways }
import ./grid { Cell, Ground, cell_count, is_open_sea, share_a_side }
import ./sheet { Height, Point }

part flood_search
part proofs/flood

// How the water first gets to a cell.
pub data Arrival {
  level: Height,  // The sea's level at that moment.
  from: Cell,     // The neighbor that it comes from.
  spill: Cell,    // The cell on its way that's hardest to enter, which is what sets the level.
  turn: Int,      // This orders the cells as the water finds them.
}

// The level that water needs to go from one cell into the next, over its ground and any walls.
pub spec fn threshold(ground: Ground, barriers: Barriers, from: Cell, to: Cell) -> Height {
  max(ground[to], barriers.height(from, to))
}

// The water comes from a neighbor that it found earlier, once it's high enough to go on from there.
spec fn is_fed(ground: Ground, barriers: Barriers, arrivals: [Arrival], cell: Cell) -> Bool {
  here = arrivals[cell]
  before = arrivals[here.from]
  if is_open_sea(cell) { return here.level == ground[cell] and here.spill == cell }

  needed = threshold(ground, barriers, here.from, cell)
  share_a_side(here.from, cell)
    and 0 <= before.turn < here.turn
    and here.level == max(before.level, needed)
    and here.spill == if needed >= before.level { cell } else { before.spill }
}

// Whether two cells are side by side, and both are sheltered by something that's higher than they
// are, and than any wall between them.
spec fn are_in_one_hollow(
  ground: Ground,
  barriers: Barriers,
  arrivals: [Arrival],
  a: Cell,
  b: Cell,
) -> Bool {
  share_a_side(a, b)
    and threshold(ground, barriers, b, a) < arrivals[a].level
    and threshold(ground, barriers, a, b) < arrivals[b].level
}

pub type Flood {
  pub readonly ground: Ground,
  pub readonly barriers: Barriers,
  pub readonly arrivals: List<Arrival>,
}
  claim @arrivals.size == cell_count
  claim every cell in 0..cell_count { is_fed(@ground, @barriers, @arrivals, cell) }

  // No cell stays dry while it's below the water in the cell beside it, unless a wall holds.
  claim every a in 0..cell_count {
    every b in 0..cell_count {
      if share_a_side(a, b) {
        @arrivals[b].level <= max(@arrivals[a].level, threshold(@ground, @barriers, a, b))
      }
    }
  }

  // A hollow has one spill point. So that's where the water gets in to it, and never some other
  // place of the same height that the water passes once it's inside.
  claim every a in 0..cell_count {
    every b in 0..cell_count {
      if are_in_one_hollow(@ground, @barriers, @arrivals, a, b) {
        @arrivals[a].spill == @arrivals[b].spill
      }
    }
  }

pub fn Flood.over(ground: Ground, take barriers: Barriers = Barriers()) -> Flood {
  claim result.ground == ground and result.barriers == old barriers

  var search = Search.from_the_sea(ground, barriers)
  spec var sea_level = sheet.lowest
  loop {
    invariant search.is_sound(ground, barriers, sea_level) and search.has_every_edge_but(none)

    edge = take_edge(edit search.edges) else break
    if edge.beyond is some(cell) {
      search.overflow(ground, barriers, edge, cell)
    } else {
      search.spread(ground, barriers, edge)
    }

    spec sea_level = edge.level
  }

  prove every cell in 0..cell_count { search.is_found[cell] } by {
    all_are_found(search.is_found, cell)
  }

  Flood { ground, barriers, arrivals: search.arrivals }
}

pub fn Flood.is_wet(self, cell: Cell, sea_level: Height) -> Bool {
  @arrivals[cell].level <= sea_level
}

// The highest thing on the water's way, which is the middle of a cell or a place on a wall.
pub data Spill { at: Point, level: Height, wall: Size? }

pub fn Flood.spill_for(self, cell: Cell) -> Spill {
  spec gate = @arrivals[cell].spill
  claim result.level == @arrivals[cell].level
  claim (result.wall is none) == (@ground[gate] == result.level)
  claim if result.wall is some(wall) {
    share_a_side(@arrivals[gate].from, gate)
      and any crossing in @barriers.between(@arrivals[gate].from, gate) {
        crossing.piece.wall == wall
          and crossing.spills_at == result.at
          and crossing.height == result.level
      }
  } else {
    result.at == grid.center_of(gate)
  }

  claim never panics

  proof the_spill_point_sets_the_level(self, cell)
  entered = @arrivals[cell].spill
  Arrival { level, from, .. } = @arrivals[entered]
  if @ground[entered] == level {
    return Spill { at: grid.center_of(entered), level, wall: none }
  }

  crossing = @barriers.between(from, entered).first_where(it => it.height == level)
    else panic("a wall holds the water back if the ground doesn't")
  Spill { at: crossing.spills_at, level, wall: crossing.piece.wall }
}

// Whether these cells lead side by side from a cell to the open sea, with none of them above a
// level, and no wall between them that is.
pub spec fn is_waterway(
  ground: Ground,
  barriers: Barriers,
  way: [Cell],
  start: Cell,
  level: Height,
) -> Bool {
  way.size > 0
    and way[0] == start
    and is_open_sea(way[way.size - 1])
    and (every i in 1..way.size {
      share_a_side(way[i], way[i - 1]) and barriers.height(way[i], way[i - 1]) <= level
    })
    and every cell in way { ground[cell] <= level }
}

// The way by which the water came, from a cell back to the open sea. Its claims say that a cell
// floods only when it's connected to the sea, and that the spill point is what held the water back.
pub fn Flood.way_back(self, start: Cell) -> List<Cell> {
  spec arrival = @arrivals[start]
  claim is_waterway(@ground, @barriers, result, start, arrival.level)
  claim result.has(arrival.spill)
  claim terminates

  var way: List<Cell> = [start], cell = start
  while not is_open_sea(cell) {
    invariant way.size > 0 and way[0] == start and way[way.size - 1] == cell
    invariant @arrivals[cell].level <= arrival.level
    invariant way.has(arrival.spill) or @arrivals[cell].spill == arrival.spill
    decreases max(@arrivals[cell].turn, 0)

    cell = @arrivals[cell].from
    way.push(cell)
  }

  way
}

// The other half of the rule: wherever there's any waterway at all, the cell is wet. So no lower
// gap is ever missed.
pub proof fn connected_ground_is_wet(flood: Flood, way: [Cell], start: Cell, sea_level: Height) {
  require is_waterway(flood.ground, flood.barriers, way, start, sea_level)
  claim flood.is_wet(start, sea_level)

  if way.size > 1 { connected_ground_is_wet(flood, way[1..], way[1], sea_level) }
}

// Cells that share a spill point flood at one level, which is what it takes to enter that one.
pub proof fn the_spill_point_sets_the_level(flood: Flood, cell: Cell) {
  spec arrival = flood.arrivals[cell]
  spec gate = flood.arrivals[arrival.spill]
  claim gate.level == arrival.level
  claim flood.ground[arrival.spill] == arrival.level
    or (share_a_side(gate.from, arrival.spill)
      and flood.ground[arrival.spill]
        < arrival.level
        == flood.barriers.height(gate.from, arrival.spill))

  decreases max(arrival.turn, 0)

  if not is_open_sea(cell) { the_spill_point_sets_the_level(flood, arrival.from) }
}
