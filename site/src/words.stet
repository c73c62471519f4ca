// How heights and positions are written for people.
import ./entries
import ./rules/measuring { Changes, Losses }
import ./rules/outlook { Fate, Gap, Outlook }
import ./rules/sheet { Height, Point }
import ./rules/walls { Wall }
import ./rules/zones { Border }

// A height in meters, to the centimeter, as in "1.50".
pub fn figure(height: Int) -> Text {
  "{if height < 0 { "−" } else { "" }}{height.abs() / 100}.{(height.abs() % 100).zero_pad(2)}"
}

pub fn meters(height: Int) -> Text { "{figure(height)} m" }

// A contour's height has no needless zeros, as in "2 m" or "1.5 m".
pub fn round_meters(height: Height) -> Text {
  full = figure(height)
  "{full.strip_suffix(".00") else full.strip_suffix("0") else full} m"
}

expect [0, 5, -35, 1050].map(it => meters(it)) == ["0.00 m", "0.05 m", "−0.35 m", "10.50 m"]
expect [0, 150, -125, 1000].map(it => round_meters(it)) == ["0 m", "1.5 m", "−1.25 m", "10 m"]

// East and then north, in meters, with no needless zeros.
pub fn place(point: Point) -> Text {
  figures = [entries.east(point), entries.north(point)].map(it => it.replace(".0", ""))
  "({figures.join(", ")})"
}

expect place(Point { x: 300, y: 2675 }) == "(30, 132.5)"

// Why a spot is flagged.
pub fn conflict(border: Border) -> Text {
  match border.side {
    :uphill => "too low to be uphill of the {round_meters(border.height)} line"
    :downhill => "too high to be downhill of the {round_meters(border.height)} line"
  }
}

// What new measurements did to the survey.
pub fn notice(changes: Changes) -> Text {
  (spots, walls) = (changes.spots, changes.walls)
  sentences = [
    spots_and_walls(spots.replacing, walls.replacing, "").map(it => "Replaced {it}."),
    spots_and_walls(spots.added, walls.added, "new ").map(it => "Added {it}."),
    spots_and_walls(spots.removed, walls.removed, "outdated ").map(it => "Removed {it}."),
  ].filter_map(it => it)
  if sentences.is_empty() { "That file has no new measurements." } else { sentences.join(" ") }
}

// As in "2 new spots and 1 new wall". A count of zero is left out.
fn spots_and_walls(spots: Int, walls: Int, adjective: Str) -> Text? {
  var parts = List<Text>()
  if spots > 0 {
    parts.push(spots.with_noun("{adjective}spot", "{adjective}spots"))
  }

  if walls > 0 {
    parts.push(walls.with_noun("{adjective}wall", "{adjective}walls"))
  }

  if parts.is_empty() { none } else { parts.join(" and ") }
}

// What new measurements would erase, as in "2 spots and the wall Mole".
pub fn losses(lost: Losses) -> Text {
  spots = lost.spots.size.with_noun("spot", "spots")
  if lost.walls.is_empty() { return spots }
  walls = "the {if lost.walls.size == 1 { "wall" } else { "walls" }} {names_of(lost.walls)}"
  if lost.spots.is_empty() { walls } else { "{spots} and {walls}" }
}

// The caution about walls that the grid can miss, if there are any.
pub fn short_walls(all: [Wall]) -> Text? {
  short = all.filter(wall => wall.is_short())
  if short.is_empty() { return none }
  "{names_of(short)} {if short.size == 1 { "is" } else { "are each" }} under {walls.short_length} m long. Houses may flood sooner than shown, since the grid can miss so short a wall. Survey a gate as low corners of the wall that it's in."
}

// As in "West, Gate and East".
fn names_of(walls: [Wall]) -> Text {
  names = walls.map(wall => wall.name)
  if names.size < 2 { return names.join("") }
  "{names[..names.size - 1].join(", ")} and {names[names.size - 1]}"
}

// Gaps are lettered from A, and after Z from A2.
pub fn gap_letter(position: Size) -> Text {
  letter = Char(u8(65 + position % 26))
  if position < 26 { "{letter}" } else { "{letter}{position / 26 + 1}" }
}

// The letter of the gap that lets the water in to a house, if one does.
pub fn gap_name_for(house: Size, gaps: [Gap]) -> Text? {
  gaps.find_where(gap => gap.houses.has(house)).map(gap => gap_letter(gap))
}

// The name of the wall that sets a house's level, if one does.
pub fn wall_name_for(fate: Fate, walls: [Wall]) -> Text? { walls[try fate.spill.wall].name }

pub proof fn no_two_gaps_share_a_letter(a: Size, b: Size) {
  require a != b
  claim gap_letter(a) != gap_letter(b)
}

// The map marks each gap with the letter of its position. A house is given that letter exactly when
// that's its spill point, and has none if nothing shelters it.
pub proof fn a_house_has_its_own_gaps_letter(outlook: Outlook, house: Size) {
  require house < outlook.fates.size

  spec gaps = outlook.gaps()
  claim (gap_name_for(house, gaps) is not none) == outlook.fates[house].is_sheltered()
  claim every position, gap in gaps {
    (gap_name_for(house, gaps) == gap_letter(position)) == outlook.is_behind(house, gap.spill)
  }
}

expect [gap_letter(0), gap_letter(25), gap_letter(26)] == ["A", "Z", "A2"]
