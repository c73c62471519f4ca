// What shows the pointer's work, and what each flagged spot needs.
import ../desk
import ../hand
import ../nudging
import ../rules/nearest { Finder }
import ../rules/picking { Hit }
import ../rules/spots { Spot }
import ../rules/strand { Strand }
import ../rules/vector { Vector }
import ../rules/zones { Border }
import ../sketching
import ../tools
import ../walling
import ./paths

// A line from each flagged spot to the nearest contour that it's on the wrong side of.
pub view Leaders() {
  for i, spot in desk.survey.spots key i {
    if nearest_conflict(spot, desk.outlook.conflicts[i]) is some(place) {
      <path class="leader" d={paths.line([spot.at.in_meters(), place])}/>
    }
  }
}

fn nearest_conflict(spot: Spot, conflicts: [Border]) -> Vector? {
  lines = conflicts.map(border => desk.survey.contours.lines[border.line].in_meters())
  Finder(lines).nearest_to(spot.at.in_meters())
}

pub view Corners() {
  for i, wall in desk.survey.walls key i {
    if tools.current != :wall and desk.selected_wall != i { continue }
    for j, at in wall.in_meters() key j {
      <Corner at={at} is_selected={desk.selected == :corner(i, j)}/>
    }
  }
}

// The wall that's being drawn goes on from its last corner to the pointer.
pub view NextPiece() {
  last = (walling.corners.last() else return).at.in_meters()

  if hand.place is some(place) and not hand.is_dragging {
    <path class="next-piece" d={paths.line([last, place])}/>
  }
}

pub view LoneCorner() {
  corner = walling.lone_corner else return

  <Corner at={corner.at.in_meters()} is_selected={true}/>
}

view Corner(at: Vector, is_selected: Bool) {
  <g class="corner" class.selected={is_selected} transform={paths.move_to(at)}>
    <g class="mark"><circle class="halo" r="7"/><circle class="post" r="2.6"/></g>
  </g>
}

pub view Stroke() {
  if not sketching.is_drawing { return }

  points = if hand.is_dragging { sketching.stroke } else { sketching.stroke + [nudging.cursor] }

  <path class="stroke" d={paths.line(points)}/>
}

// The style sheet hides this unless the keyboard is working on the map.
pub view Cursor() {
  if nudging.has_cursor {
    <g class="cursor" transform={paths.move_to(nudging.cursor)}>
      <path class="mark" d="M-9 0H-3M3 0H9M0 -9V-3M0 3V9"/>
    </g>
  }
}

// The point of a line that's held or about to be, with the stretch that will bend.
pub view Grip() {
  some(Hit { item: :line(line), at }) = hand.target else return
  contour = desk.survey.contours.lines.get(line) else return

  <g class="grip" class.held-back={hand.is_held_back}>
    if not hand.is_dragging {
      <path class="stretch" d={paths.lines(stretch_around(Strand.of(contour), at))}/>
    }
    <g transform={paths.move_to(at)}><circle class="mark" r="4"/></g>
  </g>
}

fn stretch_around(strand: Strand, place: Vector) -> List<List<Vector>> {
  pulls = strand.pulls_around(strand.nearest_to(place), F64(hand.reach))
  var pieces = List<List<Vector>>()
  for i in 1..pulls.size {
    if pulls[i - 1] > 0.0 and pulls[i] > 0.0 { pieces.push(strand.points[i - 1..i + 1]) }
  }

  pieces
}
