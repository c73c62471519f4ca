// The gaps, and the water's way in to the house that's being watched.
import ../desk
import ../rules/grid { Cell }
import ../rules/polyline
import ../rules/route
import ../tide
import ../words
import ./paths

// The water steps from cell to cell, and this takes out the stairs.
fn smooth_path(way: [Cell]) -> Text {
  corners = polyline.simplified(way.map(cell => grid.center_of(cell).in_meters()), grid.cell_meters)
  paths.line(polyline.rounded(polyline.subdivided(corners, 16.0), 2))
}

pub view Route() {
  house = desk.watched else return
  path = smooth_path(route.to(desk.outlook.fates[house].cell, desk.outlook.flood))

  <path class="route-edge" d={path}/>
  <path class="route" d={path}/>
}

pub view Gaps() {
  for i, gap in desk.gaps key i {
    <g
      class="gap"
      class.topped={gap.spill.level <= tide.level}
      transform={paths.move_to(gap.spill.at.in_meters())}
    >
      <g class="mark">
        <path d="M0 0L-4.6 -7.4A6.2 6.2 0 1 1 4.6 -7.4Z"/>
        <text y="-11.4">{words.gap_letter(i)}</text>
      </g>
    </g>
  }
}
