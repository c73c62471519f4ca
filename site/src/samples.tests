import ./rules/flood { Spill }
import ./rules/marshes { level_wall }
import ./rules/outlook { Outlook }
import ./rules/shapes { place }

test "each sample can be built, with the flags that it's meant to have" {
  expect Sample.all.map(sample => Outlook.of(sample.survey()).flag_count()) == [3, 2, 0, 0]
}

test "the samples' houses have these heights and flood levels, and no warnings" {
  (sample, figures) = each<(Sample, List<(Int, Int)>)>(
    (:saltby, [(71, 71), (41, 155), (45, 155), (154, 154), (58, 168), (171, 225), (333, 333)]),
    (:gull_island, [(30, 30), (48, 147), (58, 147), (235, 235), (318, 318)]),
  )

  fates = Outlook.of(sample.survey()).fates
  expect fates.map(fate => (Int(fate.ground), Int(fate.level))) == figures
  expect fates.all(fate => fate.warning is none)
}

test "a wall across Saltby's lowest gap leaves its marsh to flood over the dunes" {
  outlook =
    Outlook.of(Survey { ..saltby(), walls: [level_wall(200, [(340.0, 160.0), (370.0, 260.0)])] })
  expect outlook.fates.map(fate => Int(fate.level)) == [71, 178, 178, 154, 168, 225, 333]
  expect outlook.fates.map(fate => fate.without_walls) == [none, 155, 155, none, none, none, none]
  expect outlook.flag_count() == 3
  for fate in outlook.fates[1..3] {
    expect fate.spill.wall is none
      and fate.spill.at.squared_distance_to(place(150.0, 106.0)) <= 40 * 40
  }
}

test "raising the low stretch of Herring Haven's quay saves five houses from a sea of 2 m" {
  var survey = herring_haven()
  before = Outlook.of(survey)
  [gap] = before.gaps() else panic("there should be one gap")
  expect gap.spill == Spill { at: point(280, 226), level: 130, wall: 0 } and gap.houses.size == 5
  expect before.houses_reached(200).size == 6

  for edit corner in survey.walls[0].corners { corner.height = max(corner.height, 230) }
  expect Outlook.of(survey).houses_reached(200) == [0]
}
