import codec
import sha256
import ../rules/swatch { Swatch }

test "a mystery swatch has as many faulty columns as its brief says" (seed: Int) {
  exercise = mystery(seed)
  piece = Swatch(exercise.setup)
  faulty = List
    .filled_by(column_count, at => at)
    .count(at => piece.columns[at].stitches != piece.pattern.column(at))
  expect 1 <= faulty <= 3 and exercise.brief.contains("it has {faulty} mistake")
}

test "a mystery has no mistake in the row on the needle" (seed: Int) {
  expect mystery(seed).setup.mistakes.all(it => it.row < 9)
}

fn summary_of(flaw: Flaw, down: own.RowsDown) -> Text {
  mistake = Mistake { flaw, column: 4, row: own.row_at(down) }
  summary(Setup { pattern: Pattern(:garter), mistakes: [mistake] })
}

test summary_of {
  :twisted, 0  => "Garter stitch, with a twisted stitch on the needle."
  :reversed, 0 => "Garter stitch, with a reversed stitch on the needle."
  :dropped, 0  => "Garter stitch, with a dropped stitch just off the needle."
  :dropped, 1  => "Garter stitch, with a dropped stitch 1 row below the needle."
  :twisted, 8  => "Garter stitch, with a twisted stitch 8 rows below the needle."
}

// A mystery in words, with its rows and columns numbered as the page does.
fn described(seed: Int) -> Text {
  setup = mystery(seed).setup
  mistakes = setup.mistakes.map(it => "{it.flaw.name} {it.column + 1}/{it.row + 1}")
  "{setup.pattern.label()}, {setup.facing.label}: {mistakes.join(", ")}"
}

// Links to mysteries have been posted, so none of these answers may ever change.
test described {
  9  => "Gansey diamond, wrong side: dropped 3/7"
  12 => "Garter stitch, right side: reversed 8/8"
}

test "mysteries from the whole range of links are as they were when those were given out" {
  var all = ""
  for seed in 0..1_000_000 by 499 { all.add("{described(seed)}\n") }
  expect codec.hex(sha256.sha256(all))
    == "2dc08c51632422e03afe038990db22973547d2b5d093394a93ff89803f0781d5"
}
