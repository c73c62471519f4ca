import ./rules/outlook { Outlook }

test "each sample can be built, with the flags that it's meant to have" {
  expect Sample.all.map(sample => Outlook.of(sample.survey()).flag_count()) == [3, 2, 0]
}

test "the samples' houses have these heights and flood levels, and no warnings" {
  (sample, figures) = each<(Sample, List<(Int, Int)>)>(
    (:saltby, [(71, 71), (41, 155), (45, 155), (154, 154), (58, 168), (171, 225), (333, 333)]),
    (:gull_island, [(30, 30), (48, 147), (58, 147), (235, 235), (318, 318)]),
  )

  fates = Outlook.of(sample.survey()).fates
  expect fates.map(fate => (Int(fate.ground), Int(fate.level))) == figures
  expect fates.all(fate => fate.warning is none)
}
