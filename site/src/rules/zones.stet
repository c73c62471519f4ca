// Works out which lines border each zone, and whether it's uphill or downhill of them.
import ./contours { Contour, Contours }
import ./nesting { Nesting, positions }
import ./sheet { Height, Point }

pub type Side = uphill | downhill

// One of a zone's contours, by its position in the map's list, and the side that the zone is on.
pub data Border { line: Size, height: Height, side: Side }

// Whether ground of this height can't be on the zone's side of the line.
pub fn Border.rules_out(self, height: Height) -> Bool {
  match @side {
    :uphill => height < @height
    :downhill => height > @height
  }
}

pub type Zone { pub readonly borders: List<Border> }
  // A zone's borders never contradict each other.
  claim every low in @borders {
    every high in @borders {
      if low.side == :uphill and high.side == :downhill { low.height < high.height }
    }
  }

// A zone is entered from the sea's direction over one line, and left over any number of others.
fn Zone.new(entrance: Border?, exits: [Size], lines: [Contour]) -> Zone {
  var borders = exits.map(line => {
    height = lines[line].height
    Border { line, height, side: side_before(height, entrance) }
  })

  if entrance is some(border) { borders.push(border) }
  Zone { borders }
}

// The ground rises from the sea. After that it rises toward a higher line and falls toward a lower
// one, and it turns back to meet a second line of the same height, as on any printed map.
fn side_before(exit_height: Height, entrance: Border?) -> Side {
  border = entrance else return :downhill
  if exit_height == border.height { return border.side }
  if exit_height > border.height { :downhill } else { :uphill }
}

// The height of the highest line that the zone is above, if there is one.
pub fn Zone.floor(self) -> Height? {
  @borders.filter(border => border.side == :uphill).map(border => border.height).max()
}

// The height of the lowest line that the zone is below, if there is one.
pub fn Zone.ceiling(self) -> Height? {
  @borders.filter(border => border.side == :downhill).map(border => border.height).min()
}

// The nearest height that's on the right side of all the zone's borders.
pub fn Zone.admit(self, height: Height) -> Height {
  claim every border in @borders { not border.rules_out(result) }
  claim if @borders.all(border => not border.rules_out(height)) { result == height }

  var admitted = height
  for border in @borders {
    if border.rules_out(admitted) { admitted = border.height }
  }

  admitted
}

pub type Zones { pub readonly nesting: Nesting, pub readonly all: List<Zone> }

pub fn Zones.lines(self) -> [Contour] { @nesting.contours.lines }

pub fn Zones.of(contours: Contours) -> Zones {
  claim result.lines() == contours.lines

  (lines, nesting) = (contours.lines, Nesting.of(contours))
  exits = List.filled_by(lines.size + 1, zone => {
    positions(lines).filter(line => nesting.outer_zones[line] == zone)
  })

  var all = List.filled(lines.size + 1, Zone(none, exits[0], lines))
  for line in nesting.outermost_first {
    outside = all[nesting.outer_zones[line]].border_along(line)
    entrance = Border { ..outside, side: if outside.side == :uphill { :downhill } else { :uphill } }
    all[line + 1] = Zone(entrance, exits[line + 1], lines)
  }

  Zones { nesting, all }
}

fn Zone.border_along(self, line: Size) -> Border {
  @borders.first_where(border => border.line == line) else panic("the line borders this zone")
}

// Whether the ground falls away beyond a line, as it does into a hollow.
pub fn Zones.falls_beyond(self, line: Size) -> Bool {
  @all[line + 1].border_along(line).side == :downhill
}

pub fn Zones.zone_at(self, point: Point) -> Size { @nesting.zone_at(point) }
pub fn Zones.of_every_cell(self) -> List<Size> { @nesting.of_every_cell() }
