import ./shapes { across, at, untangled }
import ./spots { Spot }

// A bank runs the whole width, above 1 m from y = 300 to 280, and the land falls away behind it.
fn behind_a_bank(spots: List<Spot>) -> Outlook {
  Outlook.of(Survey {
    title: "Bank",
    contours: untangled([across(0, 380), across(100, 300), across(100, 280)]),
    spots,
    houses: [
      House { name: "Yard", at: at(102, 102) },
      House { name: "Beach", at: at(302, 342) },
      House { name: "Farm", at: at(502, 254) },
    ],
  })
}

test "houses behind a bank share its lowest gap, and a house on the beach has none" {
  outlook = behind_a_bank([Spot { at: at(402, 290), height: 105 }])
  expect outlook.fates.map(fate => fate.is_sheltered()) == [true, false, true]
  expect outlook.fates[1].level == 48 and outlook.fates[2].ground == 75
  [gap] = outlook.gaps() else panic("there should be one gap")
  expect gap.houses == [0, 2] and 105 <= gap.level <= 108
  expect grid.center_of(gap.cell).x == 4020
}

test "the list of houses grows as the sea passes each one's level" {
  // The bank's crest is 10 m from its lines, so it's 50 cm × 10 / (10 + 25) above them.
  outlook = behind_a_bank([])
  expect outlook.houses_reached(47).is_empty()
  expect outlook.houses_reached(48) == [1] and outlook.houses_reached(113) == [1]
  expect outlook.houses_reached(114) == [0, 1, 2]
}

test "only the spots on a wrong side are flagged" {
  outlook = behind_a_bank([Spot { at: at(9, 290), height: 90 }, Spot { at: at(9, 90), height: 90 }])
  expect outlook.is_flagged(0) and not outlook.is_flagged(1) and outlook.flag_count() == 1
}
