import ../rules/pattern { Pattern }
import ../rules/swatch { Mistake, Setup }

test "a run is announced in whichever column it happens" {
  at: ColumnIndex = each(0..column_count)
  before = Swatch(Setup {
    pattern: Pattern(:rib),
    mistakes: [Mistake { flaw: :dropped, column: at, row: 5 }],
  })

  var after = copy before
  after.make(:turn, 0)
  remark = after_move(:turn, 0, before, after)
  expect remark.text.ends_with("Nothing was holding column {at + 1}, which ran down a row!")
  expect remark.tone == :caution
}

test "a turn says where the hook is now, if it's in any column's loop" {
  (move, ending) = each(
    (Move.pin, "and purls like knits."),
    (Move.hook(:front), "is now in from the rear."),
    (Move.hook(:rear), "is now in from the front."),
  )
  var before = Swatch(Setup { pattern: Pattern(:rib), mistakes: [] })
  before.make(move, 3)
  var after = copy before
  after.make(:turn, 0)
  expect after_move(:turn, 0, before, after).text.ends_with(ending)
}
