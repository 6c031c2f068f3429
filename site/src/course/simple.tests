import ../rules/swatch { Mistake, Setup }

test "every simple rehearsal has the swatch and the name that it always had" {
  (pattern, flaw, column, down) = (each(first_five), each(Flaw.all), each(1..=9), each(1..=8))
  knitting = SimpleRehearsal { pattern, flaw, column, rows_down: down }.knitting()
  mistake = Mistake { flaw, column: column - 1, row: 9 - down }
  expect knitting.setup() == Setup { pattern: Pattern(pattern), mistakes: [mistake] }
  expect name_of(knitting) == "{pattern.name} {flaw.name} {column} {down}"
}

test "a mistake in the row on the needle is never named as a simple rehearsal" {
  var slips: [Slip?; column_count] = [none; column_count]
  slips[4] = Slip { flaw: :dropped, row: 9 }
  expect name_of(OwnKnitting { pattern: Pattern(:stockinette), facing: :right, slips })
    == "knitting 000000000000000p000000000000"
}

expect first_five.map(it => "{it.name}") == ["stockinette", "garter", "rib", "seed", "diamond"]
