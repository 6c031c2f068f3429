import ../rules/column { Flaw }
import ../rules/swatch { Mistake, Setup }

test "a code reads back as its knitting, and as nothing once it's cut short" (
  knitting: OwnKnitting,
) {
  code = write(knitting)
  expect read(code) == knitting
  for kept in 0..code.size { expect read(code.first_bytes(kept)) is none }
}

// This was worked out by hand. Garter's purls are rows 2 and 4 (a), and rows 6, 8 and 10 (l).
const sample = "1al1al0al0alcal0al0al0al0alo"

test "a code that has been posted keeps its meaning" {
  setup = Setup {
    pattern: Pattern(:garter),
    facing: :wrong,
    mistakes: [
      Mistake { flaw: :dropped, column: 0, row: 1 },
      Mistake { flaw: :twisted, column: 3, row: 4 },
      Mistake { flaw: :reversed, column: 8, row: 8 },
    ],
  }

  expect read(sample)?.setup() == setup
}

// Each kind's letters go up from row 2 to row 10. The last of each came later than the rest.
test "every mistake keeps its letter" {
  (flaw, letters) =
    each((Flaw.dropped, "12345678p"), (Flaw.twisted, "9abcdefgq"), (Flaw.reversed, "hijklmnor"))
  row = each(1..=9)
  code = "000{Char(letters[row - 1])}{"000".repeat(8)}"
  knitting = read(code) else panic("{code} should be a code")
  expect knitting.setup().mistakes == [Mistake { flaw, column: 0, row }] and write(knitting) == code
}

test "text that was never a code can't be read" {
  expect read(
    each(
      "{sample}0",
      sample.replace("1al1", "2al1"),
      sample.replace("o", "s"),
      sample.replace("a", "w"),
      sample.replace("lo", "é"),
      "0".repeat(size),
    )
  ) is none
}
