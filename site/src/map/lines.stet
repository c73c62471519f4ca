// The contours and the streets.
import ../desk
import ../rules/contours { Contour }
import ../rules/survey { Street }
import ../rules/vector { Vector }
import ../words
import ./lettering
import ./paths

pub view ContourLines() {
  live taken = desk.survey.spots.map(spot => spot.at.in_meters() + Vector { x: 10.0 })
    + desk.survey.houses.map(house => house.at.in_meters())

  for line, contour in desk.survey.contours.lines key line {
    <ContourLine
      contour={contour}
      is_hollow={desk.outlook.zones.falls_beyond(line)}
      is_selected={desk.selected == :line(line)}
      taken={@taken}
    />
  }
}

// The line is drawn with the very segments that were checked, and isn't smoothed afterward.
view ContourLine(contour: Contour, is_hollow: Bool, is_selected: Bool, taken: List<Vector>) {
  <g class="contour" class.shore={contour.height == 0} class.selected={is_selected}>
    <path class="line" d={paths.line(contour.in_meters())}/>
    if is_hollow {
      <path class="ticks" d={paths.lines(lettering.ticks(contour))}/>
    }
    for i, label in lettering.labels(contour, taken) key i {
      <g transform="{paths.move_to(label.at)} rotate({label.degrees().to_fixed(0)})">
        <text class="mark">{words.round_meters(contour.height)}</text>
      </g>
    }
  </g>
}

pub view Streets(streets: List<Street>) {
  live all = paths.lines(streets.map(street => street.points.map(point => point.in_meters())))

  <g class="streets">
    <path class="verge" d={@all}/>
    <path class="paving" d={@all}/>
  </g>
}
