// The houses' levels, as a CSV for a spreadsheet.
import csv
import ../entries
import ../rules/outlook { Outlook }
import ../rules/survey { House, Survey }
import ../words

pub fn write(survey: Survey, outlook: Outlook) -> Text {
  var out = csv.Writer.for_people(',', [:words])
  out.write_row([
    "house", "east", "north", "ground", "floods at", "gap", "spill east", "spill north",
    "may flood at", "wall", "without walls",
  ])
  for row in report_rows(survey.houses, outlook) { out.write_row(row) }

  // Excel needs this mark to read letters that aren't ASCII.
  "\u{feff}{out.take_text()}"
}

// A row for each house, from the first to flood to the last.
fn report_rows(houses: [House], outlook: Outlook) -> List<List<Text>> {
  require outlook.fates.size == houses.size
  spec order = outlook.in_flooding_order()
  claim result.size == order.size
  claim every i, house in order { is_row_of(house, houses[house], outlook, result[i]) }

  gaps = outlook.gaps()
  var rows = List<List<Text>>()
  for i, house in outlook.in_flooding_order() {
    invariant rows.size == i
    invariant every done in 0..i {
      is_row_of(order[done], houses[order[done]], outlook, rows[done])
    }

    (site, fate) = (houses[house], outlook.fates[house])
    spill = if fate.is_sheltered() { fate.spill.at } else { site.at }
    rows.push([
      site.name,
      entries.east(site.at),
      entries.north(site.at),
      entries.height(fate.ground),
      entries.height(fate.level),
      words.gap_name_for(house, gaps) else "",
      entries.east(spill),
      entries.north(spill),
      fate.warning.map(level => entries.height(level)) else "",
      words.wall_name_for(fate, outlook.flood.barriers.walls) else "",
      fate.without_walls.map(level => entries.height(level)) else "",
    ])
  }

  rows
}

// A row gives a house's own figures, and then the letter and place of the gap that it's behind.
// With no gap, the letter is blank and the place is the house's. Last come its warning, the
// wall that its gap is on and its level without walls, each of which may be blank.
spec fn is_row_of(house: Size, site: House, outlook: Outlook, row: [Text]) -> Bool {
  fate = outlook.fates.get(house) else return false
  [name, east, north, ground, level, letter, spill_east, spill_north, warning, wall, unwalled] =
    row else return false
  has_own_figures = name == site.name
    and east == entries.east(site.at)
    and north == entries.north(site.at)
    and ground == entries.height(outlook.flood.ground[fate.cell])
    and level == entries.height(outlook.flood.arrivals[fate.cell].level)
    and warning == if fate.warning is some(sooner) { entries.height(sooner) } else { "" }
    and unwalled == if fate.without_walls is some(sooner) { entries.height(sooner) } else { "" }
  has_own_figures
    and if fate.is_sheltered() {
      any position, gap in outlook.gaps() {
        outlook.is_behind(house, gap.spill)
          and letter == words.gap_letter(position)
          and spill_east == entries.east(gap.spill.at)
          and spill_north == entries.north(gap.spill.at)
          and if gap.spill.wall is some(named) {
            outlook.flood.barriers.walls.get(named)?.name == wall
          } else {
            wall == ""
          }
      }
    } else {
      letter == "" and wall == "" and spill_east == east and spill_north == north
    }
}
