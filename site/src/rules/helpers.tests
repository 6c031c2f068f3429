import ./column { Flaw, MistakeRow }
import ./pattern { Pattern }
import ./swatch { Mistake, Move, Setup, Swatch }

pub const middle = 4

// A swatch with one mistake in its middle column, after some moves there.
pub fn worked(pattern: Pattern, flaw: Flaw, row: MistakeRow, moves: [Move]) -> Swatch {
  var swatch = Swatch(Setup { pattern, mistakes: [Mistake { flaw, column: middle, row }] })
  for move in moves { swatch.make(move, middle) }
  swatch
}
