import ./stitch { Kind }

fn two_dropped() -> Swatch {
  Swatch(Setup {
    pattern: Pattern(:stockinette),
    mistakes: [
      Mistake { flaw: :dropped, column: 2, row: 5 },
      Mistake { flaw: :dropped, column: 6, row: 7 },
    ],
  })
}

fn heights(swatch: Swatch) -> List<Int> { swatch.columns.map(column => column.stitches.size) }

test "turning the work, releasing and pulling each make a loose loop run a row" {
  var swatch = two_dropped()
  swatch.make(:hook(:front), 2)
  expect heights(swatch) == [10, 10, 6, 10, 10, 10, 8, 10, 10]
  swatch.make(:turn, 6)
  expect heights(swatch) == [10, 10, 6, 10, 10, 10, 7, 10, 10]
  swatch.make(:pull(6), 2)
  expect heights(swatch) == [10, 10, 7, 10, 10, 10, 6, 10, 10]
  swatch.make(:release, 2)
  swatch.make(:release, 2)
  expect heights(swatch) == [10, 10, 5, 10, 10, 10, 4, 10, 10]
  expect (swatch.columns[2].ran, swatch.columns[6].ran) == (0, 4)
}

test "taking the hook to another column lets go of the loop that it held" {
  var swatch = two_dropped()
  swatch.make(:hook(:front), 2)
  swatch.make(:hook(:rear), 6)
  expect swatch.columns[2].hold == :nothing and swatch.columns[6].hold == :hook
}

test "a strand needs the hook, and can be used only once" {
  var swatch = two_dropped()
  expect swatch.make(:pull(6), 2) fails Refusal.not_on_hook
  expect swatch.make(:twist, 2) fails Refusal.not_on_hook
  swatch.make(:hook(:front), 2)
  expect swatch.make(:hook(:front), 2) fails Refusal.already_there
  swatch.make(:pull(8), 2)
  expect swatch.make(:pull(8), 2) fails Refusal.strand_in_use
}

test "the cast-on can't be released" {
  var swatch = two_dropped()
  for _ in 0..5 { swatch.make(:release, 2) }
  expect swatch.make(:release, 2) fails Refusal.at_cast_on
}

test "an exercise can keep the hook to the front" {
  var swatch = Swatch(Setup { pattern: Pattern(:garter), mistakes: [], is_front_only: true })
  expect swatch.make(:hook(:rear), 0) fails Refusal.front_only
  swatch.make(:hook(:front), 0)
}

test "where only the front is allowed, a hook that has turned has to go in again before it pulls" {
  mistake = Mistake { flaw: :dropped, column: 2, row: 4 }
  var swatch = Swatch(Setup { pattern: Pattern(:garter), mistakes: [mistake], is_front_only: true })
  for move in [Move.hook(:front), :turn] { swatch.make(move, 2) }
  expect swatch.make(:pull(5), 2) fails Refusal.hook_behind
  for move in [Move.hook(:front), :pull(5)] { swatch.make(move, 2) }
  expect swatch.columns[2].stitches == swatch.pattern.column(2)[..6] and swatch.columns[2].ran == 0
}

test "a twisted loop stays twisted, whatever it's moved to" {
  var swatch = two_dropped()
  swatch.make(:hook(:front), 2)
  swatch.make(:twist, 2)
  swatch.make(each(Move.needle, Move.pin, Move.hook(:rear)), 2)
  expect swatch.columns[2].live_loop() == Stitch { strand: 5, kind: :knit, is_twisted: true }
}

test "a loose loop runs in any column, even at an edge" {
  at: ColumnIndex = each(0..column_count)
  other = (at + 1) % column_count
  mistake = Mistake { flaw: :dropped, column: at, row: 5 }
  var swatch = Swatch(Setup { pattern: Pattern(:rib), mistakes: [mistake] })
  for move in [Move.turn, :release, :hook(:front), :pull(9)] { swatch.make(move, other) }
  expect (heights(swatch)[at], swatch.columns[at].ran) == (3, 3)
}

test "a hook that stays in its loop makes the same stitch, however often the work is turned" {
  (side, made) = each((Side.front, Kind.knit), (Side.rear, Kind.purl))
  var swatch = two_dropped()
  swatch.make(:hook(side), 2)
  for _ in 0..each(0..4) { swatch.make(:turn, each(2, 6)) }
  swatch.make(:pull(6), 2)
  expect swatch.columns[2].live_loop().seen_from(:right) == made
}
