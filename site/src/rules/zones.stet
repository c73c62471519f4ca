// Works out which lines border each zone, and whether it's uphill or downhill of them.
import ./contours { Contour, Contours }
import ./grid { Cell }
import ./nesting { Nesting, is_zone_beyond, positions }
import ./segment { Segment }
import ./sheet { Height, Point }
import ./sides { is_beyond, lies_beyond, misses }

pub type Side = uphill | downhill

// One of a zone's contours, by its position in the map's list, and the side that the zone is on.
pub data Border { line: Size, height: Height, side: Side }

// Whether ground of this height can't be on the zone's side of the line.
pub fn Border.rules_out(self, height: Height) -> Bool {
  match @side {
    :uphill => height < @height
    :downhill => height > @height
  }
}

pub type Zone { pub readonly borders: List<Border> }
  // A zone's borders never contradict each other.
  claim every low in @borders {
    every high in @borders {
      if low.side == :uphill and high.side == :downhill { low.height < high.height }
    }
  }

// A zone is entered from the sea's direction over one line, and left over any number of others.
fn Zone.new(entrance: Border?, exits: [Size], lines: [Contour]) -> Zone {
  require every line in exits { line < lines.size }
  claim every border: Border {
    result.borders.has(border)
      == (entrance == border
        or (exits.has(border.line)
          and border.height == lines[border.line].height
          and border.side == side_before(border.height, entrance)))
  }

  var borders = exits.map(line => {
    height = lines[line].height
    Border { line, height, side: side_before(height, entrance) }
  })

  if entrance is some(border) { borders.push(border) }
  Zone { borders }
}

// The ground rises from the sea. After that it rises toward a higher line and falls toward a lower
// one, and it turns back to meet a second line of the same height, as on any printed map.
fn side_before(exit_height: Height, entrance: Border?) -> Side {
  border = entrance else return :downhill
  if exit_height == border.height { return border.side }
  if exit_height > border.height { :downhill } else { :uphill }
}

// The height of the highest line that the zone is above, if there is one.
pub fn Zone.floor(self) -> Height? {
  @borders.filter(border => border.side == :uphill).map(border => border.height).max()
}

// The height of the lowest line that the zone is below, if there is one.
pub fn Zone.ceiling(self) -> Height? {
  @borders.filter(border => border.side == :downhill).map(border => border.height).min()
}

// The nearest height that's on the right side of all the zone's borders.
pub fn Zone.admit(self, height: Height) -> Height {
  claim every border in @borders { not border.rules_out(result) }
  claim if @borders.all(border => not border.rules_out(height)) { result == height }

  var admitted = height
  for border in @borders {
    if border.rules_out(admitted) { admitted = border.height }
  }

  admitted
}

// The ground rises over the first line from the sea. It falls over a line that's lower than the one
// before, and turns back over a second of the same height. `zone` is on the line's sea's side.
spec fn follows_heights(lines: [Contour], falls: [Bool], line: Size, zone: Size) -> Bool {
  if line >= lines.size or falls.size != lines.size or zone > lines.size { return false }
  if zone == 0 { return not falls[line] }
  (height, before) = (lines[line].height, lines[zone - 1].height)
  falls[line] == (height < before or (height == before and not falls[zone - 1]))
}

// Each line borders the zone beyond it and the one before it, which are on opposite sides.
spec fn is_border_of(zone: Size, border: Border, nesting: Nesting, falls: [Bool]) -> Bool {
  (line, lines) = (border.line, nesting.contours.lines)
  if line >= lines.size or line >= falls.size { return false }
  is_far_side = (border.side == :downhill) == falls[line]
  border.height == lines[line].height
    and zone == if is_far_side { line + 1 } else { nesting.outer_zones[line] }
}

pub type Zones { pub readonly nesting: Nesting, pub readonly all: List<Zone>, falls: List<Bool> }
  claim @all.size == @nesting.contours.lines.size + 1
    and @falls.size == @nesting.contours.lines.size
  claim every line, zone in @nesting.outer_zones {
    follows_heights(@nesting.contours.lines, @falls, line, zone)
  }
  claim every position, zone in @all {
    every border: Border {
      zone.borders.has(border) == is_border_of(position, border, @nesting, @falls)
    }
  }

pub fn Zones.lines(self) -> [Contour] { @nesting.contours.lines }

pub fn Zones.of(contours: Contours) -> Zones {
  claim result.lines() == contours.lines
  claim never panics

  (lines, nested) = (contours.lines, Nesting.of(contours))
  falls = falls_of(nested)
  var all = List<Zone>()
  for zone in 0..lines.size + 1 {
    invariant all.size == zone

    exits = positions(lines).filter(line => nested.outer_zones[line] == zone)
    prove every line in 0..lines.size { exits.has(line) == (nested.outer_zones[line] == zone) }
    all.push(Zone(entrance_to(zone, lines, falls), exits, lines))
  }

  Zones { nesting: nested, all, falls }
}

// For each line, whether the ground falls away beyond it.
fn falls_of(nested: Nesting) -> List<Bool> {
  claim result.size == nested.contours.lines.size
  claim every line, zone in nested.outer_zones {
    follows_heights(nested.contours.lines, result, line, zone)
  }

  lines = nested.contours.lines
  var falls = List.filled(lines.size, false)
  for at, line in nested.outermost_first {
    invariant every done in nested.outermost_first[..at] {
      follows_heights(lines, falls, done, nested.outer_zones[done])
    }

    entrance = entrance_to(nested.outer_zones[line], lines, falls)
    falls[line] = side_before(lines[line].height, entrance) == :uphill
  }

  falls
}

fn entrance_to(zone: Size, lines: [Contour], falls: [Bool]) -> Border? {
  if zone == 0 { return none }
  line = zone - 1
  Border { line, height: lines[line].height, side: if falls[line] { :downhill } else { :uphill } }
}

// Whether the ground falls away beyond a line, as it does into a hollow.
pub fn Zones.falls_beyond(self, line: Size) -> Bool { @falls[line] }

// Whether no other line lies between a point and this one.
pub spec fn is_next_to(lines: [Contour], point: Point, line: Size) -> Bool {
  line < lines.size and every other in 0..lines.size {
    other == line or is_beyond(point, lines[other]) == lies_beyond(lines[line], lines[other])
  }
}

// Whether a border names a line that's next to a point, its height, and the point's side of it.
pub spec fn Zones.is_border_at(self, point: Point, border: Border) -> Bool {
  if not is_next_to(@lines(), point, border.line) { return false }
  line = @lines()[border.line]
  border.height == line.height
    and (border.side == :downhill) == (is_beyond(point, line) == @falls_beyond(border.line))
}

// Whether ground of this height, at this point, is on the right side of each line that it's next
// to.
pub spec fn Zones.allow(self, point: Point, height: Height) -> Bool {
  every position, line in @lines() {
    is_downhill = is_beyond(point, line) == @falls_beyond(position)
    if is_next_to(@lines(), point, position) {
      if is_downhill { height <= line.height } else { height >= line.height }
    }
  }
}

pub fn Zones.zone_at(self, point: Point) -> Size {
  claim result < @all.size
  claim every border: Border {
    @all[result].borders.has(border) == @is_border_at(point, border)
  }

  zone = @nesting.zone_at(point)
  proof nesting.none_within_each_other(@nesting.contours)

  // The only line that a point is both next to and beyond is its zone's entrance.
  prove every line in 0..@lines().size {
    (zone == line + 1) == (is_next_to(@lines(), point, line) and is_beyond(point, @lines()[line]))
  }

  zone
}

// Whether the contours alone put a zone under water. They do if it, the open sea and every zone in
// between are each downhill of a border that's no higher than the sea.
pub spec fn Zones.is_surely_under(self, zone: Size, sea_level: Height) -> Bool {
  every position, other in @all {
    if position == 0 or is_zone_beyond(@lines(), zone, position - 1) {
      any border in other.borders { border.side == :downhill and border.height <= sea_level }
    }
  }
}

// The lowest level at which a zone is surely under water, if there is one.
pub fn Zones.sure_level(self, zone: Size) -> Height? {
  require zone < @all.size
  claim every sea_level: Height {
    @is_surely_under(zone, sea_level) == (result is some(level) and level <= sea_level)
  }

  ceiling = try @all[zone].ceiling()
  if zone == 0 { return ceiling }
  max(ceiling, try @sure_level(@nesting.outer_zones[zone - 1]))
}

pub fn Zones.of_every_cell(self) -> List<Size> { @nesting.of_every_cell() }

// Whether a cell's middle is in the same zone as a point.
pub fn Zones.has_in_one_zone(self, point: Point, cell: Cell) -> Bool {
  @zone_at(point) == @zone_at(grid.center_of(cell))
}

// Whether the grid has a point's zone close by. It may not where that's narrower than a cell.
pub spec fn Zones.has_cell_for(self, point: Point) -> Bool {
  any cell: Cell {
    grid.is_close_to(point, cell) and @has_in_one_zone(point, cell)
  }
}

// The cell that stands for a place. That's the one that it's in, unless a line puts that cell's
// middle in another zone. Then it's the nearest that's in the place's own.
pub fn Zones.cell_for(self, point: Point) -> Cell {
  claim grid.is_close_to(point, result)
  claim @has_in_one_zone(point, result) == @has_cell_for(point)
  claim result == grid.cell_at(point)
    or (@has_in_one_zone(point, result) and not @has_in_one_zone(point, grid.cell_at(point)))
  claim every cell: Cell {
    if grid.is_close_to(point, cell) and @has_in_one_zone(point, cell) {
      point.squared_distance_to(grid.center_of(result))
        <= point.squared_distance_to(grid.center_of(cell))
    }
  }

  own = grid.cell_at(point)
  prove every cell: Cell {
    point.squared_distance_to(grid.center_of(own))
      <= point.squared_distance_to(grid.center_of(cell))
  } by {
    grid.its_own_cell_is_nearest(point, cell)
  }

  if @has_in_one_zone(point, own) { return own }
  others = grid.cells_close_to(point).filter(cell => @has_in_one_zone(point, cell))
  others.min_by(cell => point.squared_distance_to(grid.center_of(cell))) else own
}

// A zone's borders rule out just the heights that the lines themselves do.
pub proof fn borders_speak_for_the_lines(zones: Zones, point: Point, height: Height) {
  spec borders = zones.all[zones.zone_at(point)].borders
  claim zones.allow(point, height) == every border in borders { not border.rules_out(height) }

  prove every line, contour in zones.lines() {
    side = if is_beyond(point, contour) == zones.falls_beyond(line) {
      Side.downhill
    } else {
      :uphill
    }

    is_next_to(zones.lines(), point, line)
      == borders.has(Border { line, height: contour.height, side })
  }
}

// Two places are in one zone if one can walk straight between them without meeting a line.
pub proof fn a_clear_walk_stays_in_its_zone(zones: Zones, walk: Segment) {
  require walk.from.x < sheet.width and walk.to.x < sheet.width
  require every line in zones.lines() { misses(walk, line) }
  claim zones.zone_at(walk.from) == zones.zone_at(walk.to)

  prove every line in zones.lines() { is_beyond(walk.from, line) == is_beyond(walk.to, line) } by {
    sides.a_walk_keeps_its_side(walk, line)
  }
}

// No line is overlooked. If one can walk straight to any of its corners without meeting another
// line, it's next to the place where one began.
pub proof fn a_line_in_sight_is_next(contours: Contours, walk: Segment, line: Size, corner: Size) {
  spec lines = contours.lines

  require line < lines.size and lines[line].points.get(corner) == walk.to
  require walk.from.x < sheet.width and walk.to.x < sheet.width
  require every other in 0..lines.size { other == line or misses(walk, lines[other]) }

  claim is_next_to(lines, walk.from, line)

  prove every other in 0..lines.size {
    other == line or is_beyond(walk.from, lines[other]) == lies_beyond(lines[line], lines[other])
  } by {
    if other != line {
      sides.a_walk_keeps_its_side(walk, lines[other])
      sides.a_line_keeps_its_side(contours, line, other, corner)
    }
  }
}
