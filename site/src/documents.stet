// The files that the page reads and writes: a whole survey, a list of spots and walls, and a
// report.
import csv
import format { Flat }
import json { Json }
import unicode
import ./entries
import ./rules/measuring { Measured }
import ./rules/outlook { Outlook }
import ./rules/spots { Place, Spot }
import ./rules/survey { House, Survey }
import ./rules/walls { Corner, Wall }
import ./words

pub data Unreadable { reason: Text }

const long_row_advice = "It has more fields than the header. Write 1.25, and not 1,25."

// Inside another type, a survey has no version. So a file is held to today's rules and refused if
// it breaks one, where the browser's own copy would be upgraded.
data SurveyFile is Json { survey: Flat<Survey> }

pub fn write_survey(survey: Survey) -> Text { json.encode(SurveyFile { survey: Flat(survey) }) }

pub fn read_survey(text: Str) -> Survey fails Unreadable {
  file = json.decode<SurveyFile>(text) catch problem {
    fail Unreadable { reason: "That isn't a survey that this page can open: {problem}." }
  }

  file.survey.value
}

// Rows that have the same name in a `wall` column are one wall's corners, and the rest are spots.
// One bad row refuses the whole file, so that no measurement goes missing unnoticed.
pub fn read_list(text: Str) -> Measured fails Unreadable {
  // Rows that were given twice would join into a wall that isn't there.
  claim if succeeds {
    every wall in result.walls { repeats_only_at_the_end(wall.corners) }
  }

  // The header alone decides the separator, since a row that's too long would spoil the guess.
  rows = csv.rows(text, csv.guess_separator(text.trim().cut('\n').0)) catch problem {
    fail Unreadable { reason: "That file can't be read as CSV: {problem}." }
  }

  names = (rows.first() else []).map(name => name.trim().lower_ascii())
  (some(east), some(north), some(height)) = (
    names.find("east"),
    names.find("north"),
    names.find("height"),
  ) else fail Unreadable { reason: "A list of spots needs columns named east, north and height." }

  if ["east", "north", "height"].any(wanted => names.count(name => name == wanted) > 1) {
    fail Unreadable { reason: "A list of spots can have only one east, north and height column." }
  }

  if names.count(name => name == "wall") > 1 {
    fail Unreadable { reason: "A list of spots can have only one wall column." }
  }

  wall_column = names.find("wall")
  var spots = List<Spot>(), corners = Map<Text, List<Corner>>()
  for row in rows[1..] {
    if row.all(cell => cell.is_blank()) { continue }

    // Its fields have moved along, so there's no telling whether such a row is a spot or a corner.
    if row.size > names.size and wall_column is not none {
      fail bad("the row with {row.join(", ")}", long_row_advice)
    }

    wall = if wall_column is some(column) { unicode.trim(row.get(column) else "") } else { "" }
    subject = if wall.is_empty() {
      "spot {spots.size + 1}"
    } else {
      "corner {(corners.get(wall)?.size else 0) + 1} of {wall}"
    }

    if row.size > names.size { fail bad(subject, long_row_advice) }
    at = entries.read_place(row.get(east) else "", row.get(north) else "")
      else fail bad(subject, entries.place_advice)
    level =
      entries.read_height(row.get(height) else "") else fail bad(subject, entries.height_advice)
    if wall.is_empty() {
      spots.push(Spot { at, height: level })
    } else {
      corners.get_or_insert(wall, []).push(Corner { at, height: level })
    }
  }

  var walls = List<Wall>()
  for name, its_corners in corners {
    if early_repeat(its_corners) is some(place) {
      fail bad("the wall {name}", repeat_advice(place))
    }

    walls.push(Wall.through(its_corners, name) catch flaw {
      fail bad("the wall {name}", flaw.advice)
    })
  }

  Measured { spots, walls }
}

spec fn repeats_only_at_the_end(corners: [Corner]) -> Bool {
  every later in 0..corners.size - 1 {
    every earlier in 0..later { corners[earlier].at != corners[later].at }
  }
}

// The first place that a wall comes back to before its last corner.
fn early_repeat(corners: [Corner]) -> Place? {
  claim (result is none) == repeats_only_at_the_end(corners)

  var seen = Set<Place>()
  for i in 0..corners.size - 1 {
    invariant every place: Place {
      seen.has(place) == any done in 0..i { corners[done].at == place }
    }

    if seen.has(corners[i].at) { return corners[i].at }
    seen.add(corners[i].at)
  }

  none
}

fn repeat_advice(place: Place) -> Text {
  "It comes back to {words.place(place)}, and only a wall's last corner may repeat a place. Look for rows that are there twice, and give separate walls separate names."
}

fn bad(subject: Str, advice: Str) -> Unreadable {
  Unreadable { reason: "Nothing was added, since {subject} in that file is wrong. {advice}" }
}

pub fn report(survey: Survey, outlook: Outlook) -> Text {
  var out = csv.Writer.for_people(',', [:words])
  out.write_row([
    "house", "east", "north", "ground", "floods at", "gap", "spill east", "spill north",
    "may flood at", "wall", "without walls",
  ])
  for row in report_rows(survey.houses, outlook) { out.write_row(row) }

  // Excel needs this mark to read letters that aren't ASCII.
  "\u{feff}{out.take_text()}"
}

// A row for each house, from the first to flood to the last.
fn report_rows(houses: [House], outlook: Outlook) -> List<List<Text>> {
  require outlook.fates.size == houses.size
  spec order = outlook.in_flooding_order()
  claim result.size == order.size
  claim every i, house in order { is_row_of(house, houses[house], outlook, result[i]) }

  gaps = outlook.gaps()
  var rows = List<List<Text>>()
  for i, house in outlook.in_flooding_order() {
    invariant rows.size == i
    invariant every done in 0..i {
      is_row_of(order[done], houses[order[done]], outlook, rows[done])
    }

    (site, fate) = (houses[house], outlook.fates[house])
    spill = if fate.is_sheltered() { fate.spill.at } else { site.at }
    rows.push([
      site.name,
      entries.east(site.at),
      entries.north(site.at),
      entries.height(fate.ground),
      entries.height(fate.level),
      words.gap_name_for(house, gaps) else "",
      entries.east(spill),
      entries.north(spill),
      fate.warning.map(level => entries.height(level)) else "",
      words.wall_name_for(fate, outlook.flood.barriers.walls) else "",
      fate.without_walls.map(level => entries.height(level)) else "",
    ])
  }

  rows
}

// A row gives a house's own figures, and then the letter and place of the gap that it's behind.
// With no gap, the letter is blank and the place is the house's. Last come its warning, the
// wall that its gap is on and its level without walls, each of which may be blank.
spec fn is_row_of(house: Size, site: House, outlook: Outlook, row: [Text]) -> Bool {
  fate = outlook.fates.get(house) else return false
  [name, east, north, ground, level, letter, spill_east, spill_north, warning, wall, unwalled] =
    row else return false
  has_own_figures = name == site.name
    and east == entries.east(site.at)
    and north == entries.north(site.at)
    and ground == entries.height(outlook.flood.ground[fate.cell])
    and level == entries.height(outlook.flood.arrivals[fate.cell].level)
    and warning == if fate.warning is some(sooner) { entries.height(sooner) } else { "" }
    and unwalled == if fate.without_walls is some(sooner) { entries.height(sooner) } else { "" }
  has_own_figures
    and if fate.is_sheltered() {
      any position, gap in outlook.gaps() {
        outlook.is_behind(house, gap.spill)
          and letter == words.gap_letter(position)
          and spill_east == entries.east(gap.spill.at)
          and spill_north == entries.north(gap.spill.at)
          and if gap.spill.wall is some(named) {
            outlook.flood.barriers.walls.get(named)?.name == wall
          } else {
            wall == ""
          }
      }
    } else {
      letter == "" and wall == "" and spill_east == east and spill_north == north
    }
}
