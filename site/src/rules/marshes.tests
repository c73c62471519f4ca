// A coast for the tests of walls, and some walls for it. It rises evenly from 0 m at north 20 to
// 2 m at north 300.
import ./shapes { along_north, corner, place, untangled }
import ./sheet { Height }
import ./survey { House, Survey }
import ./walls { Wall }

pub fn marsh(walls: List<Wall>) -> Survey {
  Survey {
    title: "Marsh",
    contours: untangled([along_north(20, 0), along_north(300, 200)]),
    houses: [
      House { name: "Slip", at: place(202.0, 50.0) },
      House { name: "Store", at: place(402.0, 110.0) },
      House { name: "Quay", at: place(102.0, 198.0) },
    ],
    walls,
  }
}

// The marsh with Store as its only house.
pub fn store_marsh(walls: List<Wall>) -> Survey {
  Survey { ..marsh(walls), houses: [House { name: "Store", at: place(402.0, 110.0) }] }
}

pub fn level_wall(height: Height, places: [(F64, F64)], name: Str = "Level") -> Wall {
  Wall { name, corners: places.map(((east, north)) => corner(east, north, height)) }
}

// It's at 1.90 m along north 100, but for a dip at 400 east that reaches this far to either side.
pub fn sea_wall(dip: Height = 160, reach: F64 = 20.0) -> Wall {
  crests: List<(F64, Height)> = [
    (1.0, 190),
    (400.0 - reach, 190),
    (400.0, dip),
    (400.0 + reach, 190),
    (599.0, 190),
  ]
  Wall { name: "Sea Wall", corners: crests.map(((east, height)) => corner(east, 100.0, height)) }
}

// It goes round Quay, exactly through the middles of cells.
pub fn ring() -> Wall {
  Wall {
    name: "Ring",
    corners: [
      corner(102.0, 158.0, 250),
      corner(142.0, 198.0, 230),
      corner(102.0, 238.0, 250),
      corner(62.0, 198.0, 250),
      corner(102.0, 158.0, 250),
    ],
  }
}
