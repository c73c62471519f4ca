// What follows from a survey: the flagged spots, the flood, and the fate of each house.
import ./flood { Flood, the_spill_point_sets_the_level }
import ./grid { Cell }
import ./ground
import ./leaks { has_leak }
import ./sheet { Height }
import ./survey { Survey }
import ./zones { Border, Zones, borders_speak_for_the_lines }

// When and how the water gets to a house.
pub data Fate {
  cell: Cell,
  ground: Height,
  level: Height,
  spill: Cell,
  warning: Height?,  // A lower level at which it may flood, by a way that the grid misses.
}

// Whether higher ground holds the water back. If not, it simply climbs to the door.
pub fn Fate.is_sheltered(self) -> Bool { @level > @ground }

pub fn Fate.is_warned_at(self, sea_level: Height) -> Bool {
  @warning is some(level) and level <= sea_level
}

pub type Outlook {
  pub readonly zones: Zones,
  pub readonly flood: Flood,
  pub readonly conflicts: List<List<Border>>,  // There's a list for each spot.
  pub readonly fates: List<Fate>,              // There's one for each house.
}
  // The ground that's flooded agrees with the contours.
  claim every cell, height in @flood.ground { @zones.allow(grid.center_of(cell), height) }
  claim every fate in @fates {
    fate.ground == @flood.ground[fate.cell]
      and fate.level == @flood.arrivals[fate.cell].level
      and fate.spill == @flood.arrivals[fate.cell].spill
  }

  // A warning is below the flood level, and is the lowest level at which a leak gets to the house.
  claim every fate in @fates {
    (if fate.warning is some(level) { level < fate.level }) and every sea_level: Height {
      if sea_level < fate.level {
        fate.is_warned_at(sea_level) == has_leak(@zones, @flood.ground, fate.cell, sea_level)
      }
    }
  }

  // No house is called dry, with no warning, while the contours alone put its cell under water.
  claim every fate in @fates {
    every sea_level: Height {
      if @zones.is_surely_under(@zones.zone_at(grid.center_of(fate.cell)), sea_level) {
        fate.level <= sea_level or fate.is_warned_at(sea_level)
      }
    }
  }

pub fn Outlook.of(survey: Survey) -> Outlook {
  claim result.zones.lines() == survey.contours.lines
  claim result.conflicts == survey.spots.map(spot => spot.conflicts(result.zones))
  claim every i, spot in survey.spots {
    result.is_flagged(i) != result.zones.allow(spot.at, spot.height)
  }

  claim result.flood.ground
    == ground.build(result.zones, result.zones.of_every_cell(), survey.spots)
  claim result.fates.size == survey.houses.size
  claim every i, house in survey.houses { result.fates[i].cell == result.zones.cell_for(house.at) }

  // No house is given a height that would be flagged if it were measured at its door.
  claim every i, house in survey.houses {
    if result.zones.has_cell_for(house.at) { result.zones.allow(house.at, result.fates[i].ground) }
  }

  zones = Zones.of(survey.contours)
  zone_of_cell = zones.of_every_cell()
  flood = Flood.over(ground.build(zones, zone_of_cell, survey.spots))
  lowest_levels = leaks.lowest_levels(flood, zones, zone_of_cell)
  conflicts = survey.spots.map(spot => spot.conflicts(zones))
  fates = survey.houses.map(house => fate_of(zones.cell_for(house.at), flood, lowest_levels))
  prove every i, house in survey.houses {
    if zones.has_cell_for(house.at) { zones.allow(house.at, fates[i].ground) }
  } by {
    borders_speak_for_the_lines(zones, house.at, fates[i].ground)
    borders_speak_for_the_lines(zones, grid.center_of(fates[i].cell), fates[i].ground)
  }

  prove every cell: Cell, sea_level: Height {
    if zones.is_surely_under(zones.zone_at(grid.center_of(cell)), sea_level) {
      has_leak(zones, flood.ground, cell, sea_level)
    }
  } by {
    borders_speak_for_the_lines(zones, grid.center_of(cell), flood.ground[cell])
    leaks.a_leak_starts(zones, flood.ground, cell, sea_level)
  }

  Outlook { zones, flood, conflicts, fates }
}

fn fate_of(cell: Cell, flood: Flood, lowest_levels: [Height]) -> Fate {
  arrival = flood.arrivals[cell]
  Fate {
    cell,
    ground: flood.ground[cell],
    level: arrival.level,
    spill: arrival.spill,
    warning: if lowest_levels[cell] < arrival.level { lowest_levels[cell] } else { none },
  }
}

// The positions of the houses that the water has got to.
pub fn Outlook.houses_reached(self, sea_level: Height) -> List<Size> {
  claim every house in result { house < @fates.size }
  claim every house, fate in @fates { result.has(house) == @flood.is_wet(fate.cell, sea_level) }
  claim result.size == @fates.count(fate => fate.level <= sea_level)

  var reached = List<Size>()
  for house, fate in @fates {
    if fate.level <= sea_level { reached.push(house) }
  }

  reached
}

// How many houses are still dry, but have a warning that the sea has risen to.
pub fn Outlook.count_in_doubt(self, sea_level: Height) -> Size {
  claim result == @fates.count(fate => {
    not @flood.is_wet(fate.cell, sea_level)
      and has_leak(@zones, @flood.ground, fate.cell, sea_level)
  })

  @fates.count(fate => fate.level > sea_level and fate.is_warned_at(sea_level))
}

// Raising the water never takes a house off the list, or shortens it.
pub proof fn rising_water_spares_no_house(outlook: Outlook, lower: Height, higher: Height) {
  require lower <= higher
  claim every house in outlook.houses_reached(lower) { outlook.houses_reached(higher).has(house) }
  claim outlook.houses_reached(lower).size <= outlook.houses_reached(higher).size
}

// The position of each house, from the first to flood to the last.
pub fn Outlook.in_flooding_order(self) -> List<Size> {
  claim result.size == @fates.size
  claim every house: Size { result.has(house) == (house < @fates.size) }
  claim every i in 1..result.size { @fates[result[i - 1]].level <= @fates[result[i]].level }

  List.filled_by(@fates.size, house => Size(house)).sorted_by(house => @fates[house].level)
}

// A spill point that holds the water back from some houses.
pub data Gap { cell: Cell, level: Height, houses: List<Size> }

// The gaps, from the first to be topped to the last.
pub fn Outlook.gaps(self) -> List<Gap> {
  // A gap has just the houses that it shelters, and is as high as the level that floods them.
  claim every gap in result {
    not gap.houses.is_empty()
      and gap.level == @flood.ground[gap.cell]
      and every house: Size { gap.houses.has(house) == @is_behind(house, gap.cell) }
  }

  // Every sheltered house has a gap, and no gap is listed twice.
  claim every fate in @fates {
    not fate.is_sheltered() or any gap in result { gap.cell == fate.spill }
  }

  claim every later in 0..result.size {
    every earlier in 0..later {
      result[earlier].cell != result[later].cell and result[earlier].level <= result[later].level
    }
  }

  var gaps = Map<Cell, Gap>()
  for house, fate in @fates {
    invariant every cell, gap in gaps {
      gap.cell == cell
        and not gap.houses.is_empty()
        and gap.level == @flood.ground[cell]
        and every other: Size {
          gap.houses.has(other) == (other < house and @is_behind(other, cell))
        }
    }

    invariant every done in @fates[..house] { not done.is_sheltered() or gaps.has(done.spill) }

    if not fate.is_sheltered() { continue }
    proof the_spill_point_sets_the_level(@flood, fate.cell)
    edit gap =
      gaps.get_or_insert(fate.spill, Gap { cell: fate.spill, level: fate.level, houses: [] })
    gap.houses.push(house)
  }

  gaps.values().sorted_by(gap => (gap.level, gap.cell))
}

// Whether the ground in this cell is what holds the water back from a house.
pub spec fn Outlook.is_behind(self, house: Size, cell: Cell) -> Bool {
  house < @fates.size and @fates[house].is_sheltered() and @fates[house].spill == cell
}

pub fn Outlook.is_flagged(self, spot: Size) -> Bool { not @conflicts[spot].is_empty() }
pub fn Outlook.flag_count(self) -> Size { @conflicts.count(borders => not borders.is_empty()) }
