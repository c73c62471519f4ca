// Reading measurements from a CSV. Rows that have the same name in a `wall` column are one wall's
// corners, and the rest are spots.
import csv
import unicode
import ../entries
import ../rules/measuring { Measurements }
import ../rules/spots { Place, Spot }
import ../rules/walls { Corner, Wall }
import ../words
import ./unreadable { Unreadable }

const long_row_advice = "It has more fields than the header. Write 1.25, and not 1,25."

// Where each field is in a row, and how many the header has.
data Columns { east: Size, north: Size, height: Size, wall: Size?, count: Size }

// The rows so far, with the corners under their walls' names.
data Gathered { spots: List<Spot> = [], corners: Map<Text, List<Corner>> = Map() }

// One bad row refuses the whole file, so that no measurement goes missing unnoticed.
pub fn read(text: Str) -> Measurements fails Unreadable {
  // Rows that were given twice would join into a wall that isn't there.
  claim if succeeds {
    every wall in result.walls { repeats_only_at_the_end(wall.corners) }
  }

  // The header alone decides the separator, since a row that's too long would spoil the guess.
  rows = csv.rows(text, csv.guess_separator(text.trim().cut('\n').0)) catch problem {
    fail Unreadable { reason: "That file can't be read as CSV: {problem}." }
  }

  columns = read_header(rows.first() else [])
  var gathered = Gathered {}
  for row in rows[1..] {
    if not row.all(field => field.is_blank()) { gathered.add_row(row, columns) }
  }

  var walls = List<Wall>()
  for name, corners in gathered.corners { walls.push(build_wall(name, corners)) }
  Measurements { spots: gathered.spots, walls }
}

fn read_header(header: [Text]) -> Columns fails Unreadable {
  names = header.map(name => name.trim().lower_ascii())
  (some(east), some(north), some(height)) = (
    names.find("east"),
    names.find("north"),
    names.find("height"),
  ) else fail Unreadable { reason: "A list of spots needs columns named east, north and height." }

  if ["east", "north", "height"].any(wanted => names.count(name => name == wanted) > 1) {
    fail Unreadable { reason: "A list of spots can have only one east, north and height column." }
  }

  if names.count(name => name == "wall") > 1 {
    fail Unreadable { reason: "A list of spots can have only one wall column." }
  }

  Columns { east, north, height, wall: names.find("wall"), count: names.size }
}

fn Gathered.add_row(edit self, row: [Text], columns: Columns) fails Unreadable {
  wall = if columns.wall is some(column) { unicode.trim(row.get(column) else "") } else { "" }
  subject = if wall.is_empty() {
    "spot {@spots.size + 1}"
  } else {
    "corner {(@corners.get(wall)?.size else 0) + 1} of {wall}"
  }

  // Its fields have moved along, so with a wall column there's no telling a spot from a corner.
  if row.size > columns.count {
    fail bad(
      if columns.wall is none { subject } else { "the row with {row.join(", ")}" },
      long_row_advice,
    )
  }

  at = entries.read_place(row.get(columns.east) else "", row.get(columns.north) else "")
    else fail bad(subject, entries.place_advice)
  height = entries.read_height(row.get(columns.height) else "")
    else fail bad(subject, entries.height_advice)
  if wall.is_empty() {
    @spots.push(Spot { at, height })
  } else {
    @corners.get_or_insert(wall, []).push(Corner { at, height })
  }
}

fn build_wall(name: Str, corners: List<Corner>) -> Wall fails Unreadable {
  claim if succeeds { repeats_only_at_the_end(result.corners) }

  if early_repeat(corners) is some(place) { fail bad("the wall {name}", repeat_advice(place)) }
  Wall.through(corners, name) catch flaw { fail bad("the wall {name}", flaw.advice) }
}

spec fn repeats_only_at_the_end(corners: [Corner]) -> Bool {
  every later in 0..corners.size - 1 {
    every earlier in 0..later { corners[earlier].at != corners[later].at }
  }
}

// The first place that a wall comes back to before its last corner.
fn early_repeat(corners: [Corner]) -> Place? {
  claim (result is none) == repeats_only_at_the_end(corners)

  var seen = Set<Place>()
  for i in 0..corners.size - 1 {
    invariant every place: Place {
      seen.has(place) == any done in 0..i { corners[done].at == place }
    }

    if seen.has(corners[i].at) { return corners[i].at }
    seen.add(corners[i].at)
  }

  none
}

fn repeat_advice(place: Place) -> Text {
  "It comes back to {words.place(place)}, and only a wall's last corner may repeat a place. Look for rows that are there twice, and give separate walls separate names."
}

fn bad(subject: Str, advice: Str) -> Unreadable {
  Unreadable { reason: "Nothing was added, since {subject} in that file is wrong. {advice}" }
}
