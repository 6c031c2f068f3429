import ./helpers { middle, worked }

test "a reversed stitch has to come out, a twisted one can stay, and a dropped one needs nothing" {
  expect of_column(worked(:rib, :reversed, 6, []), middle).needed == 4
  expect of_column(worked(:rib, :twisted, 6, []), middle).needed == 3
  expect of_column(worked(:rib, :dropped, 6, []), middle).needed == 0
}

test "going too far is told apart from doing a stitch twice" {
  swatch = worked(:rib, :reversed, 8, [
    :release, :release, :release, :hook(:rear), :pull(7), :pull(8), :pull(9), :release, :release,
    :release,
  ])
  expect of_column(swatch, middle) == Unraveling { needed: 2, too_deep: 1, redone: 3 }
}

test "stopping short of the mistake isn't unnecessary, but touching a sound column is" {
  var swatch = worked(:rib, :reversed, 3, [:release])
  swatch.make(:release, 0)
  swatch.make(:pin, 0)
  expect of_each_column(swatch).map(it => it.unnecessary()) == [1, 0, 0, 0, 0, 0, 0, 0, 0]
}
