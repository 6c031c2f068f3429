import ../rules/pattern { Pattern }
import ../rules/stitch { column_count }
import ./own { Slip }

expect Choice.lesson(3).saved_name() == "lesson 3"
expect Choice.mystery(12).saved_name() == "mystery 12"

test "a mistake in the row on the needle had no first link, so it's named by its code" {
  var slips: [Slip?; column_count] = [none; column_count]
  slips[4] = Slip { flaw: :dropped, row: 9 }
  knitting = OwnKnitting { pattern: Pattern(:stockinette), facing: :right, slips }
  expect Choice.rehearsal(knitting).saved_name() == "knitting 000000000000000p000000000000"
}
