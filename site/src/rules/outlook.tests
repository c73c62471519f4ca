import math { tau }
import ./contours { Contour }
import ./cuts { cut }
import ./marshes { level_wall, marsh, ring, sea_wall }
import ./shapes { across, along_north, from_top, line, place, rectangle, untangled }
import ./sheet { Point }
import ./spots { Spot }
import ./survey { House }
import ./vector { Vector }
import ./walls { Wall }

// A bank runs the whole width, above 1 m from y = 300 to 280, and the land falls away behind it.
fn behind_a_bank(spots: List<Spot>) -> Outlook {
  Outlook.of(Survey {
    title: "Bank",
    contours: untangled([across(0, 380), across(100, 300), across(100, 280)]),
    spots,
    houses: [
      House { name: "Yard", at: from_top(102, 102) },
      House { name: "Beach", at: from_top(302, 342) },
      House { name: "Farm", at: from_top(502, 254) },
    ],
  })
}

test "houses behind a bank share its lowest gap, and a house on the beach has none" {
  outlook = behind_a_bank([Spot { at: from_top(402, 290), height: 105 }])
  expect outlook.fates.map(fate => fate.is_sheltered()) == [true, false, true]
  expect outlook.fates[1].level == 48 and outlook.fates[2].ground == 75
  [gap] = outlook.gaps() else panic("there should be one gap")
  expect gap.houses == [0, 2] and 105 <= gap.spill.level <= 108
  expect gap.spill.at.x == 4020
}

test "the list of houses grows as the sea passes each one's level" {
  // The bank's crest is 10 m from its lines, so it's 50 cm × 10 / (10 + 25) above them.
  outlook = behind_a_bank([])
  expect outlook.houses_reached(47).is_empty()
  expect outlook.houses_reached(48) == [1] and outlook.houses_reached(113) == [1]
  expect outlook.houses_reached(114) == [0, 1, 2]
}

test "only the spots on a wrong side are flagged" {
  outlook = behind_a_bank([
    Spot { at: from_top(9, 290), height: 90 },
    Spot { at: from_top(9, 90), height: 90 },
  ])
  expect outlook.is_flagged(0) and not outlook.is_flagged(1) and outlook.flag_count() == 1
}

fn level_behind(lines: List<Contour>) -> Height {
  houses = [House { name: "Farm", at: from_top(302, 102) }]
  Outlook.of(Survey {
    title: "",
    contours: untangled([across(0, 380)] + lines),
    houses,
  }).fates[0].level
}

// A bank above 2 m, with a gap that runs `slant` to the east on its way through.
fn gapped_bank(left: Int, right: Int, slant: Int) -> List<Contour> {
  [
    line(200, [(0, 300), (left, 300), (left + slant, 260), (0, 260)]),
    line(200, [(600, 300), (right, 300), (right + slant, 260), (600, 260)]),
  ]
}

test "a gap of 6 m lets the water in, wherever it is and whichever way it runs" {
  left = each(296..300)
  (slant, across_its_mouth) = each((0, 6), (20, 7), (40, 9), (-40, 9))
  expect level_behind(gapped_bank(left, left + across_its_mouth, slant)) <= 200
}

test "a bank that's wider than a cell keeps the water out, wherever it is" {
  y = each(296..300)
  expect level_behind([across(200, y), across(200, y - 5)]) >= 200
}

// These are the limits that the README and the help give. Cells have their middles at 298 and 302.
test "a gap or a bank that passes between the middles of cells is missed" {
  expect level_behind(gapped_bank(299, 301, 0)) == 202
  expect level_behind([across(200, 301), across(200, 299)]) == 198
}

// The house is half a meter downhill of the 2 m line, and the middle of its cell is uphill of it.
test "a house on a measured spot stands at that height, even right beside a line" {
  place = Point { x: 3000, y: 2915 }
  outlook = Outlook.of(Survey {
    title: "",
    contours: untangled([across(0, 380), across(100, 301), across(200, 291)]),
    spots: [Spot { at: place, height: 150 }],
    houses: [House { name: "Quay", at: place }],
  })

  expect outlook.fates[0].ground == 150 and outlook.fates[0].level == 150
}

// The yard is behind a 2 m bank, which has a wide gap. The middle of the house's cell is on the
// bank.
test "a house at the foot of a bank floods with its yard, and not with the bank" {
  outlook = Outlook.of(Survey {
    title: "",
    contours: untangled([across(0, 380), line(200, [(0, 300), (400, 300), (400, 261), (0, 261)])]),
    spots: [Spot { at: from_top(102, 262), height: 600 }],
    houses: [House { name: "Foot", at: from_top(102, 260) }],
  })

  expect outlook.fates[0].level <= 200
}

// Each house's flood level and warning.
fn levels_in(survey: Survey) -> List<(Height, Height?)> {
  Outlook.of(survey).fates.map(fate => (fate.level, fate.warning))
}

test "a house behind a cut that the grid misses may flood at the cut's level" {
  expect levels_in(cut()) == [(301, 100), (43, none)]
}

test "water from a missed cut has to climb to a house on a knoll, and may come no sooner" {
  (height, expected) = each<(Height, (Height, Height?))>((180, (301, 180)), (350, (350, none)))
  ring = List.filled_by(36, step => {
    angle = tau * F64(step) / 36.0
    Point.near(Vector { x: 102.0 + 40.0 * angle.cos(), y: 102.0 + 40.0 * angle.sin() })
  })

  survey = Survey {
    title: "",
    contours: untangled(cut().contours.lines + [Contour { height: 100, points: ring + [ring[0]] }]),
    spots: [Spot { at: from_top(102, 102), height }],
    houses: [House { name: "Knoll", at: from_top(102, 102) }],
  }

  expect levels_in(survey) == [expected]
}

test "there's no warning if the cut is wide enough for the grid, or is closed" {
  expect levels_in(cut(width: 8))[0] == (98, none)
  closed = [across(0, 380), across(100, 310), across(300, 309), across(300, 291), across(100, 290)]
  expect levels_in(Survey { ..cut(), contours: untangled(closed) })[0] == (311, none)
}

fn quay(spots: List<Spot>) -> Outlook {
  Outlook.of(Survey {
    title: "",
    contours: untangled([across(0, 380), across(200, 100)]),
    spots,
    houses: [House { name: "Quay", at: from_top(102, 202) }],
  })
}

test "a high step doesn't hide a low door beside it, and a flagged spot hides neither" {
  door = Spot { at: from_top(102, 202), height: 40 }
  step = Spot { at: from_top(103, 203), height: 180 }
  flagged = Spot { at: from_top(101, 201), height: -50 }
  spots = each<List<Spot>>([door, step], [step, door], [door, step, flagged])
  outlook = quay(spots)
  expect (outlook.fates[0].ground, outlook.fates[0].level) == (40, 52)
  expect every i, spot in spots { outlook.is_flagged(i) == (spot == flagged) }
  expect outlook.flood.ground == quay([door]).flood.ground
}

// Each house's ground, flood level and level without walls.
fn figures_in(survey: Survey) -> List<(Height, Height, Height?)> {
  Outlook.of(survey).fates.map(fate => (fate.ground, fate.level, fate.without_walls))
}

test "the houses behind a wall share its low corner, and would flood sooner without it" {
  expect figures_in(marsh([])) == [(21, 21, none), (64, 64, none), (127, 127, none)]
  survey = marsh([sea_wall()])
  expect figures_in(survey) == [(21, 21, none), (64, 160, 64), (127, 160, 127)]
  outlook = Outlook.of(survey)
  expect outlook.gaps()
    == [Gap { spill: Spill { at: place(400.0, 100.0), level: 160, wall: 0 }, houses: [1, 2] }]
  expect outlook.fates.all(fate => fate.warning is none)
  expect outlook.houses_reached(159) == [0] and outlook.houses_reached(160) == [0, 1, 2]
  expect outlook.flood.ground == Outlook.of(marsh([])).flood.ground
}

test "a notch of 1 m lets the water in, and a house that's higher floods at its doorstep" {
  survey = marsh([sea_wall(dip: 80, reach: 0.5)])
  expect figures_in(survey)[1..] == [(64, 80, 64), (127, 127, none)]
  fates = Outlook.of(survey).fates
  expect fates[1].spill == Spill { at: place(400.0, 100.0), level: 80, wall: 0 }
  expect not fates[2].is_sheltered() and fates[2].spill.wall is none
}

test "the water goes round the end of a wall" {
  short = level_wall(190, [(1.0, 100.0), (500.0, 100.0)])
  expect Outlook.of(marsh([short])).fates == Outlook.of(marsh([])).fates
}

test "a ring through the middles of cells holds until its lowest corner" {
  survey = marsh([sea_wall(), ring()])
  outlook = Outlook.of(survey)
  expect figures_in(survey)[1..] == [(64, 160, 64), (127, 230, 127)]
  expect outlook.gaps() == [
    Gap { spill: Spill { at: place(400.0, 100.0), level: 160, wall: 0 }, houses: [1] },
    Gap { spill: Spill { at: place(142.0, 198.0), level: 230, wall: 1 }, houses: [2] },
  ]
  expect outlook.fates.all(fate => fate.warning is none) and outlook.count_in_doubt(220) == 0
}

test "two houses in one cell each stand on their own side of a wall, and one on it keeps that cell" {
  houses = [100.5, 101.5, 101.0].map(north => House { name: "", at: place(302.0, north) })
  survey = Survey { ..marsh([level_wall(190, [(1.0, 101.0), (599.0, 101.0)])]), houses }
  expect figures_in(survey) == [(56, 56, none), (59, 190, 59), (59, 190, 59)]
}

// The wall cuts off the house's own cell. The next nearest is to the east, where a line may be.
test "a house that a wall parts from its cell takes the nearest in its own zone" {
  (line_at, east, north) = each((305, 302.0, 98.0), (307, 306.0, 102.0))
  survey = Survey {
    title: "",
    contours: untangled([along_north(20, 0), rectangle(100, line_at, 50, 400, 200)]),
    houses: [House { name: "", at: place(303.5, 101.0) }],
    walls: [level_wall(190, [(300.0, 99.0), (306.0, 105.0)])],
  }

  expect grid.center_of(Outlook.of(survey).fates[0].cell) == place(east, north)
}

fn cut_with_a_lock(walls: List<Wall>) -> Outlook {
  houses = [House { name: "Lock", at: place(300.0, 100.0) }, cut().houses[0]]
  Outlook.of(Survey { ..cut(), houses, walls })
}

test "a house in the narrow gap itself is warned by its door, and a wall changes no warning" {
  open = cut_with_a_lock([])
  expect open.fates.map(it => (it.level, it.without_walls, it.warning))
    == [(301, none, 100), (301, none, 100)]
  expect open.count_in_doubt(99) == 0 and open.count_in_doubt(100) == 2

  walled = cut_with_a_lock([level_wall(350, [(1.0, 80.0), (599.0, 80.0)])])
  expect walled.fates.map(it => (it.level, it.without_walls, it.warning))
    == [(350, 301, 100), (350, 301, 100)]
  expect walled.count_in_doubt(349) == 2 and walled.count_in_doubt(350) == 0
}

// These two are the limits that the README and the help give for walls.
test "an opening between two walls is missed if it passes between the middles of cells" {
  (opening, level) = each<(F64, Height)>((400.0, 190), (402.0, 64))
  halves = [
    level_wall(190, [(1.0, 100.0), (opening - 0.5, 100.0)]),
    level_wall(190, [(opening + 0.5, 100.0), (599.0, 100.0)]),
  ]
  expect Outlook.of(marsh(halves)).fates[1].level == level
}

// The yard floods through a wide cut at 0.98 m, before the narrow one's 1 m would matter. With
// that walled off, it floods over the cells at 302 east, whose middles are on the 3 m line.
test "a narrow cut gives no warning if it matters only once a wall closes a lower gap" {
  middle = [rectangle(100, 301, 90, 496, 110), rectangle(300, 302, 91, 495, 109)]

  // These count from the top, and are as far north as the middle ones.
  east = [
    line(100, [(600, 310), (504, 310), (504, 290), (600, 290)]),
    line(300, [(600, 309), (505, 309), (505, 291), (600, 291)]),
  ]

  west = cut().contours.lines.filter(it => it.points[0].x == 0)
  walls = [level_wall(350, [(480.0, 100.0), (520.0, 100.0)])]
  yard = Outlook.of(Survey { ..cut(), contours: untangled(west + middle + east), walls }).fates[0]
  expect yard.level == 300 and yard.without_walls == 98 and yard.warning is none
}

test "walls at the limits, with every piece right across the sheet, hold until their crest" {
  set_time_limit(2m)
  walls = List.filled_by(50, i => {
    level_wall(
      400,
      List.filled_by(
        20,
        j => (if j % 2 == 0 { 1.0 } else { 599.0 }, F64(60 + (i * 7 + j * 131) % 130)),
      ),
    )
  })

  expect figures_in(marsh(walls)) == [(21, 21, none), (64, 400, 64), (127, 400, 127)]
}
