// A coast for the tests of lines, spots and houses.
import ./shapes { along_north, place, spot, untangled }
import ./survey { House, Survey }

// It's simple enough to work out by hand. It rises evenly from 0 m at north 20 to 1 m at
// north 100. A bank above 1 m runs from there to north 120, and the land falls away behind it.
pub fn bank() -> Survey {
  Survey {
    title: "Bank",
    contours: untangled([along_north(20, 0), along_north(100, 100), along_north(120, 100)]),
    spots: [spot(202.0, 90.0, 130)],
    houses: [
      House { name: "Farm", at: place(502.0, 146.0) },
      House { name: "Beach", at: place(402.0, 58.0) },
    ],
  }
}
