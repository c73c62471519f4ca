// A coast for the tests of lines, spots and houses.
import ./shapes { across, at, untangled }
import ./spots { Spot }
import ./survey { House, Survey }

// It's simple enough to work out by hand. It rises evenly from 0 m at y = 380 to 1 m at
// y = 300. A bank above 1 m runs from there to y = 280, and the land falls away behind it.
pub fn bank() -> Survey {
  Survey {
    title: "Bank",
    contours: untangled([across(0, 380), across(100, 300), across(100, 280)]),
    spots: [Spot { at: at(202, 310), height: 130 }],
    houses: [House { name: "Farm", at: at(502, 254) }, House { name: "Beach", at: at(402, 342) }],
  }
}
