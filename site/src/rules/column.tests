import ./pattern { Pattern }

fn dropped_at(row: MistakeRow) -> Column {
  Column.with_mistake(Pattern(:stockinette).column(0), :dropped, row)
}

test "a dropped loop hangs below a ladder, which has a strand for each row above it" {
  column = dropped_at(5)
  expect column.live_loop().strand == 5 and column.hold == :nothing
  expect column.loose_strands() == [6, 7, 8, 9]
}

test "releasing frees the strand that was pulled last, whichever row it belongs to" {
  var column = dropped_at(5)
  column.pull_through(Stitch { strand: 8, kind: :knit })
  column.pull_through(Stitch { strand: 6, kind: :knit })
  expect column.loose_strands() == [7, 9]
  column.release()
  expect column.loose_strands() == [6, 7, 9]
  expect (column.unraveled, column.lowest, column.ran) == (1, 6, 0)
}

test "a loose loop runs as far as the cast-on" {
  var column = dropped_at(2)
  for _ in 0..5 { column.tug() }
  expect (column.stitches.size, column.unraveled, column.ran) == (1, 2, 2)
}

test "a loop that's held doesn't run" {
  var column = dropped_at(5)
  column.put_on(each(Hold.needle, Hold.pin, Hold.hook))
  column.tug()
  expect column.stitches.size == 6
}

test "a loop that has just slid off has no ladder, until it runs" {
  var column = dropped_at(9)
  expect column.live_loop().strand == 9 and column.hold == :nothing
  expect column.loose_strands().is_empty()
  column.tug()
  expect column.loose_strands() == [9] and column.ran == 1
}
