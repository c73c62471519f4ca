import ./rules/outlook { Outlook }

test "each sample can be built, with the flags that it's meant to have" {
  expect Sample.all.map(sample => Outlook.of(sample.survey()).flag_count()) == [3, 2, 0]
}
