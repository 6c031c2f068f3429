import ../rules/swatch { Mistake, Setup }

test "a run is announced in whichever column it happens" {
  at: ColumnIndex = each(0..column_count)
  before =
    Swatch(Setup { pattern: :rib, mistakes: [Mistake { flaw: :dropped, column: at, row: 5 }] })
  var after = copy before
  after.make(:turn, 0)
  remark = after_move(:turn, 0, before, after)
  expect remark.text.ends_with("Nothing was holding column {at + 1}, which ran down a row!")
  expect remark.tone == :caution
}
