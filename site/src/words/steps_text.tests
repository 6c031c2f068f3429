import ../course/own
import ../rules/pattern { Pattern }
import ../rules/stitch { Face }
import ../rules/swatch { Mistake }

// What follows the usual introduction, when the loops of these columns have just slid off.
fn ending(facing: Face, columns: [Int]) -> Text {
  mistakes = columns.map(column => Mistake { flaw: :dropped, column: column - 1, row: 9 })
  setup = Setup { pattern: Pattern(:garter), mistakes, facing }
  knitting = own.from_setup(setup) else panic("the columns should differ")
  of(knitting).introduction.cut_text("as you see them.").1 else panic("it should say that")
}

test ending {
  :right, [4, 8] => ""
  :wrong, [5]    => " On the swatch, stitch 5 is column 5."
  :wrong, [4, 8] => " On the swatch, stitch 2 is column 8, and stitch 6 is column 4."
}

expect ending(:wrong, [2, 9, 3])
  == " On the swatch, stitch 1 is column 9, stitch 7 is column 3, and stitch 8 is column 2."

test "on the wrong side, just the stitches that have steps are matched to their columns" (
  knitting: OwnKnitting,
) {
  text = of(knitting)
  for stitch in 1..=9 {
    has_steps = text.sentences.any(it => it.starts_with("Stitch {stitch}:"))
    expect text.introduction.contains("stitch {stitch} is column {10 - stitch}")
      == (has_steps and knitting.facing == :wrong)
  }
}
