import random
import ./column { Flaw, MistakeRow }
import ./pattern { Named, Pattern }
import ./stitch { ColumnIndex, Face, Side, column_count }
import ./swatch { Mistake, Move, Setup, Swatch }

pub const middle = 4

// A swatch with one mistake in its middle column, after some moves there.
pub fn worked(named: Named, flaw: Flaw, row: MistakeRow, moves: [Move]) -> Swatch {
  var swatch =
    Swatch(Setup { pattern: Pattern(named), mistakes: [Mistake { flaw, column: middle, row }] })
  for move in moves { swatch.make(move, middle) }
  swatch
}

pub fn make_unless_refused(edit swatch: Swatch, move: Move, at: ColumnIndex) {
  if swatch.refusal(move, at) is none { swatch.make(move, at) }
}

// Generated moves are mostly refused, and seldom get far. These rework a column of a fresh swatch:
// they release some rows and pull them back, now and then skipping, swapping or twisting one.
pub fn careless_repair(swatch: Swatch, at: ColumnIndex, edit rng: random.Rng) -> List<Move> {
  height = swatch.columns[at].stitches.size
  kept = max(height - rng.between(1, 9), 1)
  var moves = List.filled(height - kept, Move.release)
  var strands = stitch.rows_where(row => row >= kept)
  strands.retain(_ => rng.below(8) > 0)
  if strands.size > 1 {
    strands.swap(rng.below(strands.size), rng.below(strands.size))
  }

  for strand in strands {
    moves.push(:hook(Side.all[rng.below(2)]))
    if rng.below(6) == 0 { moves.push(:twist) }
    moves.push(:pull(strand))
  }

  endings: List<Move> = [:needle, :needle, :pin, :twist]
  moves + [endings[rng.below(endings.size)]]
}

// A swatch in which every column has been reworked carelessly.
pub fn botched(pattern: Pattern, facing: Face, seed: Int) -> Swatch {
  var rng = random.new(seed)
  var swatch = Swatch(Setup { pattern, mistakes: [], facing })
  for at in rng.sample(List.filled_by(column_count, at => at), column_count) {
    for move in careless_repair(swatch, at, edit rng) { make_unless_refused(edit swatch, move, at) }
  }

  swatch
}
