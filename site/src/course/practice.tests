import ../rules/swatch { Swatch }

test "a mystery swatch has as many faulty columns as its brief says" (seed: Int) {
  exercise = mystery(seed)
  piece = Swatch(exercise.setup)
  faulty = List
    .filled_by(column_count, at => at)
    .count(at => piece.columns[at].stitches != piece.pattern.column(at))
  expect 1 <= faulty <= 3 and exercise.brief.contains("it has {faulty} mistake")
}
