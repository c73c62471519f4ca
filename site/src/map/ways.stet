// The gaps, and the water's way in to the house that's being watched.
import ../desk
import ../rules/grid { Cell }
import ../rules/polyline
import ../rules/route
import ../rules/segment { Segment }
import ../rules/sheet { Point }
import ../rules/vector { Vector }
import ../rules/walls { Wall }
import ../tide
import ../words
import ./paths

// The water steps from cell to cell, and this takes out the stairs. A stretch that would then meet
// a wall is done in halves, so that the path crosses one only where the water does.
fn smoothed(way: [Cell], walls: [Wall]) -> List<Vector> {
  corners = polyline.simplified(way.map(cell => grid.center_of(cell).in_meters()), grid.cell_meters)
  line = polyline.rounded(polyline.subdivided(corners, 16.0), 2)
  is_clear = every i in 1..line.size {
    step = Segment { from: Point.near(line[i - 1]), to: Point.near(line[i]) }
    walls.all(wall => wall.is_clear_of(step))
  }

  if is_clear or way.size <= 2 { return line }
  smoothed(way[..way.size / 2 + 1], walls) + smoothed(way[way.size / 2..], walls)[1..]
}

pub view Route() {
  house = desk.watched else return
  way = route.to(desk.outlook.fates[house].cell, desk.outlook.flood)
  path = paths.line(smoothed(way, desk.survey.walls))

  <path class="route-edge" d={path}/>
  <path class="route" d={path}/>
}

pub view Gaps() {
  for i, gap in desk.gaps key i {
    <g
      class="gap"
      class.topped={gap.spill.level <= tide.level}
      transform={paths.move_to(gap.spill.at.in_meters())}
    >
      <g class="mark">
        <path d="M0 0L-4.6 -7.4A6.2 6.2 0 1 1 4.6 -7.4Z"/>
        <text y="-11.4">{words.gap_letter(i)}</text>
      </g>
    </g>
  }
}
