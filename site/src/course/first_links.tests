import ../rules/swatch { Mistake, Setup }
import ./choice { Choice }

test "every first link has the swatch and the name that it always had" {
  (pattern, flaw, column, down) = (each(first_five), each(Flaw.all), each(1..=9), each(1..=8))
  knitting = FirstLink { pattern, flaw, column, rows_down: down }.knitting()
  mistake = Mistake { flaw, column: column - 1, row: 9 - down }
  expect knitting.setup() == Setup { pattern: Pattern(pattern), mistakes: [mistake] }
  expect Choice.rehearsal(knitting).saved_name() == "{pattern.name} {flaw.name} {column} {down}"
}

expect first_five.map(it => "{it.name}") == ["stockinette", "garter", "rib", "seed", "diamond"]
