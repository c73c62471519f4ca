// All that the surveyor has put on the sheet. This is what's saved, and what Undo brings back.
import json { Json }
import ./contours { Contours }
import ./sheet { Point }
import ./spots { Place, Spot }
import ./walls { Wall }

pub data House { name: Text, at: Place }
pub House is Json

// A street is only there to find one's way by. It has no effect on the ground.
pub data Street { name: Text, points: List<Point> }
pub Street is Json

pub data Survey {
  title: Text,
  contours: Contours,
  spots: List<Spot> = [],
  houses: List<House> = [],
  streets: List<Street> = [],
  walls: List<Wall> = [],
}

pub Survey is Json { is_saved = true }

// Beyond these, the page would be too slow to drag anything.
const most_marks = 500
const most_lines = 150
const most_points = 20_000
const most_walls = 50
const most_corners = 1000

// The limit that a survey is over, if any.
pub fn Survey.excess(self) -> Text? {
  if @spots.size > most_marks { return "{most_marks} spots" }
  if @houses.size > most_marks { return "{most_marks} houses" }
  if @contours.lines.size > most_lines { return "{most_lines} contours" }
  if @walls.size > most_walls { return "{most_walls} walls" }
  if @walls.sum(wall => wall.corners.size) > most_corners {
    return "{most_corners} corners in its walls"
  }

  points = @contours.lines.sum(line => line.points.size)
  if points > most_points { "{most_points} points in its contours" } else { none }
}
