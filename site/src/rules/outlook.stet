// What follows from a survey: the flagged spots, the flood, and the fate of each house.
import ./flood { Flood }
import ./grid { Cell }
import ./ground
import ./sheet { Height }
import ./survey { House, Survey }
import ./zones { Border, Zones }

// When and how the water gets to a house.
pub data Fate { cell: Cell, ground: Height, level: Height, spill: Cell }

// Whether higher ground holds the water back. If not, it simply climbs to the door.
pub fn Fate.is_sheltered(self) -> Bool { @level > @ground }

pub type Outlook {
  pub readonly zones: Zones,
  pub readonly flood: Flood,
  pub readonly conflicts: List<List<Border>>,  // There's a list for each spot.
  pub readonly fates: List<Fate>,              // There's one for each house.
}
  // The ground that's flooded agrees with the contours.
  claim every cell, height in @flood.ground { @zones.allow(grid.center_of(cell), height) }
  claim every fate in @fates {
    fate.ground == @flood.ground[fate.cell]
      and fate.level == @flood.arrivals[fate.cell].level
      and fate.spill == @flood.arrivals[fate.cell].spill
  }

pub fn Outlook.of(survey: Survey) -> Outlook {
  claim result.zones.lines() == survey.contours.lines
  claim result.conflicts == survey.spots.map(spot => spot.conflicts(result.zones))
  claim every i, spot in survey.spots {
    result.is_flagged(i) != result.zones.allow(spot.at, spot.height)
  }

  claim result.flood.ground == ground.build(result.zones, survey.spots)
  claim result.fates.size == survey.houses.size
  claim every i, house in survey.houses { result.fates[i].cell == grid.cell_at(house.at) }

  zones = Zones.of(survey.contours)
  flood = Flood.over(ground.build(zones, survey.spots))
  conflicts = survey.spots.map(spot => spot.conflicts(zones))
  fates = survey.houses.map(house => fate_of(house, flood))
  Outlook { zones, flood, conflicts, fates }
}

fn fate_of(house: House, flood: Flood) -> Fate {
  cell = grid.cell_at(house.at)
  arrival = flood.arrivals[cell]
  Fate { cell, ground: flood.ground[cell], level: arrival.level, spill: arrival.spill }
}

// The positions of the houses that the water has got to.
pub fn Outlook.houses_reached(self, sea_level: Height) -> List<Size> {
  claim every house in result { house < @fates.size }
  claim every house, fate in @fates { result.has(house) == @flood.is_wet(fate.cell, sea_level) }
  claim result.size == @fates.count(fate => fate.level <= sea_level)

  var reached = List<Size>()
  for house, fate in @fates {
    if fate.level <= sea_level { reached.push(house) }
  }

  reached
}

// Raising the water never takes a house off the list, or shortens it.
pub proof fn rising_water_spares_no_house(outlook: Outlook, lower: Height, higher: Height) {
  require lower <= higher
  claim every house in outlook.houses_reached(lower) { outlook.houses_reached(higher).has(house) }
  claim outlook.houses_reached(lower).size <= outlook.houses_reached(higher).size
}

// A spill point that holds the water back from some houses.
pub data Gap { cell: Cell, level: Height, houses: List<Size> }

// The gaps, from the first to be topped to the last.
pub fn Outlook.gaps(self) -> List<Gap> {
  var gaps = Map<Cell, Gap>()
  for house, fate in @fates {
    if not fate.is_sheltered() { continue }
    edit gap =
      gaps.get_or_insert(fate.spill, Gap { cell: fate.spill, level: fate.level, houses: [] })
    gap.houses.push(house)
  }

  gaps.values().sorted_by(gap => (gap.level, gap.cell))
}

pub fn Outlook.is_flagged(self, spot: Size) -> Bool { not @conflicts[spot].is_empty() }
pub fn Outlook.flag_count(self) -> Size { @conflicts.count(borders => not borders.is_empty()) }
