// What's near a place on the sheet: the item that a pointer picks, and where a corner lands.
import ./items { Item }
import ./nearest { Finder }
import ./sheet { Height, Point }
import ./spots { Place, Spot }
import ./survey { Survey }
import ./vector { Vector }
import ./walls { Corner }

// An item, and its nearest point to where someone is pointing.
pub data Hit { item: Item, at: Vector }

// What may be picked. A tie goes to the last, since that's drawn on top. But corners alone are
// picked just as they're landed on, so that a drag takes the one that a click would join.
pub table Scope | tie: Tie {
  everything    | :last
  spots         | :last
  houses        | :last
  corners       | :first
  nothing       | :last
}

// Houses, spots and corners are drawn over the lines, and are smaller targets, so they count as
// nearer than they are, by this share of the radius.
table head_start(scope: Scope, item: Item) -> F64 {
  :corners | _                         => 0.0
  _        | :line(_) or :wall(_)      => 0.0
  _        | :spot(_) or :corner(_, _) => 0.3
  _        | :house(_)                 => 0.6
}

pub fn hit_near(survey: Survey, scope: Scope, place: Vector, radius: F64) -> Hit? {
  nearest_within(hits_in(survey, scope, place), radius, scope.tie, hit => {
    hit.at.distance_to(place) - head_start(scope, hit.item) * radius
  })
}

fn hits_in(survey: Survey, scope: Scope, place: Vector) -> List<Hit> {
  var hits = List<Hit>()
  if scope == :everything {
    for i, line in survey.contours.lines { hits.push(hit_on(:line(i), line.in_meters(), place)) }
  }

  if scope is :everything | :corners {
    for i, wall in survey.walls {
      if scope == :everything { hits.push(hit_on(:wall(i), wall.in_meters(), place)) }
      for j, at in wall.in_meters() { hits.push(Hit { item: :corner(i, j), at }) }
    }
  }

  if scope is :everything | :spots {
    for i, spot in survey.spots { hits.push(Hit { item: :spot(i), at: spot.at.in_meters() }) }
  }

  if scope is :everything | :houses {
    for i, house in survey.houses { hits.push(Hit { item: :house(i), at: house.at.in_meters() }) }
  }

  hits
}

fn hit_on(item: Item, take points: List<Vector>, place: Vector) -> Hit {
  Hit { item, at: Finder([points]).nearest_to(place) else panic("a line or a wall has a piece") }
}

// Where a corner that's drawn or dragged ends up. Only a spot gives it a height.
pub data Landing { at: Place, height: Height? = none }

// It goes to the nearest spot or corner within `radius`, so that walls join. The spots come first
// and so win a tie, since they have a height to give.
pub fn landing(place: Vector, radius: F64, spots: [Spot], corners: [Corner]) -> Landing {
  landings = spots.map(it => Landing { at: it.at, height: it.height })
    + corners.map(it => Landing { at: it.at })
  nearest_within(landings, radius, :first, it => it.at.in_meters().distance_to(place))
    else Landing { at: Point.near(place).moved_inside() }
}

// Which of those that are equally near is taken. One that's exactly at the radius ties with taking
// nothing, which comes first.
pub type Tie = first | last

fn nearest_within<T: Copy>(
  candidates: [T],
  radius: F64,
  tie: Tie,
  distance_of: fn(T) -> F64,
) -> T? {
  var nearest: T? = none, least = radius
  for candidate in candidates {
    distance = distance_of(candidate)
    if distance < least or (distance == least and tie == :last) {
      (nearest, least) = (candidate, distance)
    }
  }

  nearest
}
