// Builds the ground grid from the contours, and from the spots that agree with them.
import ./grid { Cell, Ground, cell_count }
import ./nearest { Finder }
import ./sheet { Height }
import ./spots { Spot }
import ./vector { Vector }
import ./zones { Side, Zone, Zones, borders_speak_for_the_lines }

// With no further line or spot to go by, a hilltop or a hollow levels off within this many
// centimeters of its rim, and gets halfway there in this many meters.
const unmeasured_relief = 50.0
const leveling_distance = 25.0

// The sea bed falls to this far below the lowest shore, or below 0 m if that's lower.
const sea_bed_depth = 150.0

// This keeps a weight finite at a distance of zero.
const hair = 0.001

// Whether a spot agrees with the contours, and this cell stands for it and is in its zone.
pub spec fn speaks_for(cell: Cell, spot: Spot, zones: Zones) -> Bool {
  zones.cell_for(spot.at) == cell
    and zones.allow(spot.at, spot.height)
    and zones.has_in_one_zone(spot.at, cell)
}

// A spot that agrees with the contours, with its zone and the cell that stands for it. It has no
// say in that cell's height if the cell is in another zone.
data Reading { spot: Spot, zone: Size, cell: Cell, has_say: Bool }

fn Reading.of(spot: Spot, zones: Zones, zone_of_cell: [Size]) -> Reading {
  (zone, cell) = (zones.zone_at(spot.at), zones.cell_for(spot.at))
  Reading { spot, zone, cell, has_say: zone == zone_of_cell[cell] }
}

fn are_rivals(a: Reading, b: Reading) -> Bool { a.cell == b.cell and a.has_say and b.has_say }

// Of the readings that have a say in one cell, this keeps just the first of the lowest.
fn lowest_in_each_cell(readings: [Reading]) -> List<Reading> {
  claim are_lowest(result, readings)

  var kept = List<Reading>()
  for reading in readings {
    if kept.any(it => are_rivals(it, reading) and it.spot.height <= reading.spot.height) {
      continue
    }

    kept.retain(it => not are_rivals(it, reading))
    kept.push(reading)
  }

  kept
}

// Whether no kept reading has a lower rival, and each that's left out has a rival that's kept.
spec fn are_lowest(kept: [Reading], readings: [Reading]) -> Bool {
  (every it in kept {
    readings.has(it) and every other in readings {
      if are_rivals(it, other) { it.spot.height <= other.spot.height }
    }
  })
    and every reading in readings {
      any it in kept { it == reading or are_rivals(it, reading) }
    }
}

pub fn build(zones: Zones, zone_of_cell: [Size], spots: [Spot]) -> Ground {
  proved require zone_of_cell == zones.of_every_cell()

  // The ground never contradicts a contour, whatever the spots say.
  claim every cell, height in result { zones.allow(grid.center_of(cell), height) }

  // A cell that has been measured has exactly the height of its lowest spot.
  claim every spot in spots {
    cell = zones.cell_for(spot.at)
    if speaks_for(cell, spot, zones) { is_measured(cell, result[cell], spots, zones) }
  }

  agreeing = spots.filter(spot => spot.conflicts(zones).is_empty())
  all = agreeing.map(spot => Reading.of(spot, zones, zone_of_cell))
  prove every it in all {
    spots.has(it.spot) and it.has_say == speaks_for(it.cell, it.spot, zones)
  }

  prove every spot in spots {
    if speaks_for(zones.cell_for(spot.at), spot, zones) {
      any it in all {
        it.has_say and it.spot == spot and it.cell == zones.cell_for(spot.at)
      }
    }
  }

  readings = lowest_in_each_cell(all)
  measured = readings.filter(reading => reading.has_say)
  prove every it in measured { is_measured(it.cell, it.spot.height, spots, zones) }

  // A line or another spot close by would outweigh a pin, so a measured cell is set outright.
  var heights = interpolated(zones, readings, zone_of_cell)
  for at, reading in measured {
    // Setting one cell leaves all of them allowed, and those that are done still measured.
    invariant every cell, height in heights { zones.allow(grid.center_of(cell), height) }
    invariant every done in measured[..at] {
      is_measured(done.cell, heights[done.cell], spots, zones)
    }

    proof measured_heights_are_allowed(reading.cell, reading.spot.height, spots, zones)
    heights[reading.cell] = reading.spot.height
  }

  heights
}

// Whether a height is that of the lowest of the spots that speak for a cell.
pub spec fn is_measured(cell: Cell, height: Height, spots: [Spot], zones: Zones) -> Bool {
  (any lowest in spots { speaks_for(cell, lowest, zones) and lowest.height == height })
    and every spot in spots { not speaks_for(cell, spot, zones) or height <= spot.height }
}

proof fn measured_heights_are_allowed(cell: Cell, height: Height, spots: [Spot], zones: Zones) {
  require is_measured(cell, height, spots, zones)
  claim zones.allow(grid.center_of(cell), height)

  spec borders = zones.all[zones.zone_at(grid.center_of(cell))].borders
  prove every spot in spots {
    if speaks_for(cell, spot, zones) {
      every border in borders { not border.rules_out(spot.height) }
    }
  } by {
    borders_speak_for_the_lines(zones, spot.at, spot.height)
  }
}

fn interpolated(zones: Zones, readings: [Reading], zone_of_cell: [Size]) -> Ground {
  proved require zone_of_cell == zones.of_every_cell()
  claim every cell, height in result { zones.allow(grid.center_of(cell), height) }

  var slopes = slopes_of(zones, readings)
  var heights = List<Height>()
  for cell in 0..cell_count {
    invariant heights.size == cell
    invariant every done, height in heights { zones.allow(grid.center_of(done), height) }

    zone = zone_of_cell[cell]
    estimate = slopes[zone].height_at(grid.center_of(cell).in_meters())
    height = zones.all[zone].admit(estimate.round().to_int_clamped(sheet.lowest, sheet.highest))
    proof borders_speak_for_the_lines(zones, grid.center_of(cell), height)
    heights.push(height)
  }

  heights
}

// The lines along the low side or the high side of a zone.
type Rim { height: F64, finder: Finder, last_found: Vector? = none }

// A spot that holds the ground at its height.
data Pin { at: Vector, height: F64 }

// What shapes the ground in one zone.
type Slope { low: Rim?, high: Rim?, reaches_sea: Bool, pins: List<Pin> = [] }

fn slopes_of(zones: Zones, readings: [Reading]) -> List<Slope> {
  var slopes = List<Slope>()
  for index, zone in zones.all {
    low = zone.floor().map(height => Rim.of(zones, zone, :uphill, height))
    high = zone.ceiling().map(height => Rim.of(zones, zone, :downhill, height))
    slopes.push(Slope { low, high, reaches_sea: index == 0 })
  }

  // A pin goes in the middle of its spot's cell, so that the cells around slope toward that one.
  for reading in readings {
    at = grid.center_of(reading.cell).in_meters()
    slopes[reading.zone].pins.push(Pin { at, height: F64(reading.spot.height) })
  }

  slopes
}

fn Rim.of(zones: Zones, zone: Zone, side: Side, height: Height) -> Rim {
  borders = zone.borders.filter(border => border.side == side)
  Rim {
    height: F64(height),
    finder: Finder(borders.map(border => zones.lines()[border.line].in_meters())),
  }
}

fn Rim.distance_to(edit self, place: Vector) -> F64 {
  nearest = @finder.nearest_to(place, guess: @last_found) else panic("a rim has a line")
  @last_found = nearest
  nearest.distance_to(place) + hair
}

// A mean of what the lines suggest and what the pins say, in which the nearest counts most.
fn Slope.height_at(edit self, place: Vector) -> F64 {
  (from_lines, distance) = @between_lines(place)
  var weights = 1.0 / (distance * distance)
  var total = from_lines * weights
  for pin in @pins {
    away = pin.at.distance_to(place)
    weight = 1.0 / (away * away + hair)
    weights += weight
    total += pin.height * weight
  }

  total / weights
}

// The height that the contours alone suggest, and the distance to the nearest of them.
fn Slope.between_lines(edit self, place: Vector) -> (F64, F64) {
  if edit @low is some(low) {
    to_low = low.distance_to(place)
    if edit @high is some(high) {
      to_high = high.distance_to(place)
      share = to_low / (to_low + to_high)
      return (low.height + (high.height - low.height) * share, min(to_low, to_high))
    }

    return (low.height + unmeasured_relief * leveled(to_low), to_low)
  }

  if edit @high is some(high) {
    to_high = high.distance_to(place)
    if not @reaches_sea {
      return (high.height - unmeasured_relief * leveled(to_high), to_high)
    }

    share = max(leveled(to_high), to_high / (to_high + sheet.depth_in_meters - place.y))
    return (high.height - (max(high.height, 0.0) + sea_bed_depth) * share, to_high)
  }

  (-sea_bed_depth, leveling_distance)
}

fn leveled(distance: F64) -> F64 { distance / (distance + leveling_distance) }
