// A coast for the tests of gaps that the grid misses.
import ./contours { Contour }
import ./shapes { along_north, place, untangled }
import ./sheet { Height, Point }
import ./survey { House, Survey }

// A 3 m bank with a cut through it, which is below 1 m and this many meters wide. The middles of
// the nearest cells are 2 m to either side of the cut's own.
pub fn cut(width: Int = 2) -> Survey {
  (low, high) = (width * 5, width * 5 + 5)
  Survey {
    title: "Cut",
    contours: untangled([
      along_north(20, 0),
      half_of_bank(100, 0, 3000 - low, 100),
      half_of_bank(100, sheet.width, 3000 + low, 100),
      half_of_bank(300, 0, 3000 - high, 90),
      half_of_bank(300, sheet.width, 3000 + high, 90),
    ]),
    houses: [
      House { name: "Yard", at: place(300.0, 250.0) },
      House { name: "Beach", at: place(300.0, 50.0) },
    ],
  }
}

// It runs in from an edge and back, to either side of north 100. These are tenths of a meter.
fn half_of_bank(height: Height, edge: Int, end: Int, reach: Int) -> Contour {
  corners = [(edge, 3000 + reach), (end, 3000 + reach), (end, 3000 - reach), (edge, 3000 - reach)]
  Contour { height, points: corners.map(((x, y)) => Point { x, y }) }
}
