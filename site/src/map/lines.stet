// The contours, the walls and the streets.
import ../desk
import ../rules/contours { Contour }
import ../rules/survey { Street }
import ../rules/vector { Vector }
import ../rules/walls { Wall }
import ../words
import ./lettering
import ./paths

// Labels keep clear of these places. A spot's figure is to its right, and a house's name is below
// it.
live taken = desk.survey.spots.map(spot => spot.at.in_meters() + Vector { x: 10.0 })
  + desk.survey.houses.map(house => house.at.in_meters() + Vector { y: 8.0 })

pub view ContourLines() {
  for line, contour in desk.survey.contours.lines key line {
    <ContourLine
      contour={contour}
      is_hollow={desk.outlook.zones.falls_beyond(line)}
      is_selected={desk.selected == :line(line)}
    />
  }
}

// The line is drawn with the very segments that were checked, and isn't smoothed afterward.
view ContourLine(contour: Contour, is_hollow: Bool, is_selected: Bool) {
  <g class="contour" class.shore={contour.height == 0} class.selected={is_selected}>
    <path class="line" d={paths.line(contour.in_meters())}/>
    if is_hollow {
      <path class="ticks" d={paths.lines(lettering.ticks(contour))}/>
    }
    <Labels line={contour.in_meters()} text={words.round_meters(contour.height)}/>
  </g>
}

pub view Walls() {
  for position, wall in desk.survey.walls key position {
    <WallLine wall={wall} is_selected={desk.selected_wall == position}/>
  }
}

view WallLine(wall: Wall, is_selected: Bool) {
  live path = paths.line(wall.in_meters())

  <g class="wall">
    if is_selected { <path class="glow" d={@path}/> }
    <path class="masonry" d={@path}/>
    <path class="joints" d={@path}/>
    <Labels
      line={lowest_piece(wall)}
      text="{wall.name} · {words.meters(wall.lowest_crest())}"
      drop={9}
    />
  </g>
}

// The longest of the lowest, which is where the label goes.
fn lowest_piece(wall: Wall) -> List<Vector> {
  ends = List.filled_by(wall.corners.size - 1, i => (wall.corners[i], wall.corners[i + 1]))
  (a, b) = ends.min_by(((a, b)) => {
    (min(a.height, b.height), max(a.height, b.height), -a.at.squared_distance_to(b.at))
  }) else panic("a wall has two corners")

  [a.at.in_meters(), b.at.in_meters()]
}

// `drop` puts the words that far below the line.
view Labels(line: List<Vector>, text: Str, drop: Int = 0) {
  for i, label in lettering.labels(line, @taken) key i {
    <g transform="{paths.move_to(label.at)} rotate({label.degrees().to_fixed(0)})">
      <text class="mark" y={drop}>{text}</text>
    </g>
  }
}

pub view Streets(streets: List<Street>) {
  live all = paths.lines(streets.map(street => street.points.map(point => point.in_meters())))

  <g class="streets">
    <path class="verge" d={@all}/>
    <path class="paving" d={@all}/>
    for i, street in streets key i {
      <Labels line={street.points.map(point => point.in_meters())} text={street.name}/>
    }
  </g>
}
