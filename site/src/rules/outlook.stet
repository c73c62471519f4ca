// What follows from a survey: the flagged spots, the flood, and the fate of each house.
import ./barriers { Barriers }
import ./flood { Flood, Spill }
import ./grid { Cell, Ground }
import ./ground
import ./holding
import ./leaks { has_leak }
import ./sheet { Height, Point }
import ./sites
import ./survey { Survey }
import ./zones { Border, Zones, borders_speak_for_the_lines }

// When and how the water gets to a house.
pub data Fate {
  door: Point,
  cell: Cell,
  ground: Height,
  level: Height,
  spill: Spill,
  // The level at which its cell would flood with no walls, if that's lower.
  without_walls: Height?,
  warning: Height?,  // A lower level at which it may flood, by a way that the grid misses.
}

// Whether a wall or higher ground holds the water back. If not, it simply climbs to the door.
pub fn Fate.is_sheltered(self) -> Bool { @level > @ground }

pub fn Fate.unwalled_level(self) -> Height { @without_walls else @level }

pub fn Fate.is_warned_at(self, sea_level: Height) -> Bool {
  @warning is some(level) and level <= sea_level
}

// Whether the contours put a house's door under water, or let a leak get to its cell. Neither
// takes any notice of walls.
pub spec fn Fate.is_exposed_at(self, zones: Zones, ground: Ground, sea_level: Height) -> Bool {
  zones.is_surely_under(zones.zone_at(@door), sea_level)
    or has_leak(zones, ground, @cell, sea_level)
}

pub type Outlook {
  pub readonly zones: Zones,
  pub readonly flood: Flood,
  pub readonly conflicts: List<List<Border>>,  // There's a list for each spot.
  pub readonly fates: List<Fate>,              // There's one for each house.
}
  // The ground that's flooded agrees with the contours.
  claim every cell, height in @flood.ground { @zones.allow(grid.center_of(cell), height) }
  claim every fate in @fates {
    fate.ground == @flood.ground[fate.cell]
      and fate.level == @flood.arrivals[fate.cell].level
      and fate.spill == @flood.spill_for(fate.cell)
      and fate.unwalled_level() == Flood.over(@flood.ground).arrivals[fate.cell].level
      and if fate.without_walls is some(level) { level < fate.level }
  }

  // A warning is below the level with no walls, and is the lowest at which the house is exposed.
  claim every fate in @fates {
    (if fate.warning is some(level) { level < fate.unwalled_level() }) and every sea_level: Height {
      if sea_level < fate.unwalled_level() {
        fate.is_warned_at(sea_level) == fate.is_exposed_at(@zones, @flood.ground, sea_level)
      }
    }
  }

  // No house is called dry while the contours alone put its door or its cell under water, unless
  // its warning or its level without walls says so.
  claim every fate in @fates {
    every sea_level: Height {
      if @zones.is_surely_under(@zones.zone_at(fate.door), sea_level)
          or @zones.is_surely_under(@zones.zone_at(grid.center_of(fate.cell)), sea_level) {
        fate.unwalled_level() <= sea_level or fate.is_warned_at(sea_level)
      }
    }
  }

pub fn Outlook.of(survey: Survey) -> Outlook {
  claim result.zones.lines() == survey.contours.lines
  claim result.conflicts == survey.spots.map(spot => spot.conflicts(result.zones))
  claim every i, spot in survey.spots {
    result.is_flagged(i) != result.zones.allow(spot.at, spot.height)
  }

  claim result.flood.ground
    == ground.build(result.zones, result.zones.of_every_cell(), survey.spots)
  claim result.flood.barriers.walls == survey.walls
  claim result.fates.size == survey.houses.size
  claim every i, house in survey.houses {
    result.fates[i].door == house.at
      and result.fates[i].cell == sites.cell_for(house.at, result.zones, survey.walls)
  }

  // No house is given a height that would be flagged if it were measured at its door.
  claim every i, house in survey.houses {
    if result.zones.has_cell_for(house.at) { result.zones.allow(house.at, result.fates[i].ground) }
  }

  zones = Zones.of(survey.contours)
  zone_of_cell = zones.of_every_cell()
  unwalled = Flood.over(ground.build(zones, zone_of_cell, survey.spots))
  lowest_levels = leaks.lowest_levels(unwalled, zones, zone_of_cell)
  walled = if survey.walls.is_empty() {
    none
  } else {
    Flood.over(unwalled.ground, Barriers.of(survey.walls))
  }

  conflicts = survey.spots.map(spot => spot.conflicts(zones))
  fates = survey.houses.map(
    house => fate_of(house.at, zones, walled else unwalled, unwalled, lowest_levels)
  )
  flood = walled else unwalled
  prove every cell: Cell { unwalled.arrivals[cell].level <= flood.arrivals[cell].level } by {
    holding.more_wall_floods_no_cell_sooner(unwalled, flood, cell)
  }

  prove every i, house in survey.houses {
    if zones.has_cell_for(house.at) { zones.allow(house.at, fates[i].ground) }
  } by {
    borders_speak_for_the_lines(zones, house.at, fates[i].ground)
    borders_speak_for_the_lines(zones, grid.center_of(fates[i].cell), fates[i].ground)
  }

  prove every cell: Cell, sea_level: Height {
    if zones.is_surely_under(zones.zone_at(grid.center_of(cell)), sea_level) {
      has_leak(zones, flood.ground, cell, sea_level)
    }
  } by {
    leaks.a_leak_starts(zones, flood.ground, cell, sea_level)
  }

  Outlook { zones, flood, conflicts, fates }
}

fn fate_of(
  door: Point,
  zones: Zones,
  flood: Flood,
  unwalled: Flood,
  lowest_levels: [Height],
) -> Fate {
  cell = sites.cell_for(door, zones, flood.barriers.walls)
  (level, unwalled_level) = (flood.arrivals[cell].level, unwalled.arrivals[cell].level)
  lowest = if zones.sure_level(zones.zone_at(door)) is some(at_door) {
    min(at_door, lowest_levels[cell])
  } else {
    lowest_levels[cell]
  }

  Fate {
    door,
    cell,
    ground: flood.ground[cell],
    level,
    spill: flood.spill_for(cell),
    without_walls: if unwalled_level < level { unwalled_level } else { none },
    warning: if lowest < unwalled_level { lowest } else { none },
  }
}

// The positions of the houses that the water has got to.
pub fn Outlook.houses_reached(self, sea_level: Height) -> List<Size> {
  claim every house in result { house < @fates.size }
  claim every house, fate in @fates { result.has(house) == @flood.is_wet(fate.cell, sea_level) }
  claim result.size == @fates.count(fate => fate.level <= sea_level)

  var reached = List<Size>()
  for house, fate in @fates {
    if fate.level <= sea_level { reached.push(house) }
  }

  reached
}

// How many houses are still dry, but have a warning that the sea has risen to.
pub fn Outlook.count_in_doubt(self, sea_level: Height) -> Size {
  claim result == @fates.count(fate => {
    not @flood.is_wet(fate.cell, sea_level) and any level: Height {
      level <= sea_level
        and level < fate.unwalled_level()
        and fate.is_exposed_at(@zones, @flood.ground, level)
    }
  })

  @fates.count(fate => fate.level > sea_level and fate.is_warned_at(sea_level))
}

// Raising the water never takes a house off the list, or shortens it.
pub proof fn rising_water_spares_no_house(outlook: Outlook, lower: Height, higher: Height) {
  require lower <= higher
  claim every house in outlook.houses_reached(lower) { outlook.houses_reached(higher).has(house) }
  claim outlook.houses_reached(lower).size <= outlook.houses_reached(higher).size
}

// The position of each house, from the first to flood to the last.
pub fn Outlook.in_flooding_order(self) -> List<Size> {
  claim result.size == @fates.size
  claim every house: Size { result.has(house) == (house < @fates.size) }
  claim every i in 1..result.size { @fates[result[i - 1]].level <= @fates[result[i]].level }

  List.filled_by(@fates.size, house => Size(house)).sorted_by(house => @fates[house].level)
}

// A spill point that holds the water back from some houses.
pub data Gap { spill: Spill, houses: List<Size> }

// The gaps, from the first to be topped to the last.
pub fn Outlook.gaps(self) -> List<Gap> {
  // A gap has just the houses that it shelters, and is as high as the level that floods them.
  claim every gap in result {
    not gap.houses.is_empty()
      and (every house: Size { gap.houses.has(house) == @is_behind(house, gap.spill) })
      and every house in gap.houses { @fates[house].level == gap.spill.level }
  }

  // Every sheltered house has a gap, and no gap is listed twice.
  claim every fate in @fates {
    not fate.is_sheltered() or any gap in result { gap.spill == fate.spill }
  }

  claim every later in 0..result.size {
    every earlier in 0..later {
      result[earlier].spill != result[later].spill
        and result[earlier].spill.level <= result[later].spill.level
    }
  }

  var gaps = Map<Spill, Gap>()
  for house, fate in @fates {
    invariant every spill, gap in gaps {
      gap.spill == spill and not gap.houses.is_empty() and every other: Size {
        gap.houses.has(other) == (other < house and @is_behind(other, spill))
      }
    }

    invariant every done in @fates[..house] { not done.is_sheltered() or gaps.has(done.spill) }

    if not fate.is_sheltered() { continue }
    edit gap = gaps.get_or_insert(fate.spill, Gap { spill: fate.spill, houses: [] })
    gap.houses.push(house)
  }

  gaps.values().sorted_by(gap => (gap.spill.level, gap.spill.at.y, gap.spill.at.x))
}

// Whether this spill point is what holds the water back from a house.
pub spec fn Outlook.is_behind(self, house: Size, spill: Spill) -> Bool {
  house < @fates.size and @fates[house].is_sheltered() and @fates[house].spill == spill
}

pub fn Outlook.is_flagged(self, spot: Size) -> Bool { not @conflicts[spot].is_empty() }
pub fn Outlook.flag_count(self) -> Size { @conflicts.count(borders => not borders.is_empty()) }
