// A copy of the learner's own knitting.
import ../rules/column { Flaw, MistakeRow }
import ../rules/pattern { Pattern }
import ../rules/stitch { Face, column_count, row_count }
import ../rules/swatch { Mistake, Setup }

// A knitter counts down from the row on the needle, which is 0.
pub type RowsDown = Int where 0 <= it <= row_count - 2

pub fn row_at(down: RowsDown) -> MistakeRow { row_count - 1 - down }
pub fn rows_down(row: MistakeRow) -> RowsDown { row_count - 1 - row }

pub data Slip { flaw: Flaw, row: MistakeRow }

// Each column has one place for a mistake. So the same knitting is the same value, in whatever
// order its mistakes were entered.
pub data OwnKnitting { pattern: Pattern, facing: Face, slips: [Slip?; column_count] }
  where slips.any(it => it is not none)

// Gives none unless there's at least one mistake, and at most one to a column.
pub fn from_setup(setup: Setup) -> OwnKnitting? {
  spec has_clash = any later in 0..setup.mistakes.size {
    any earlier in 0..later {
      setup.mistakes[earlier].column == setup.mistakes[later].column
    }
  }

  claim (result is none) == (setup.mistakes.is_empty() or has_clash)

  // No mistake is lost, moved or made up.
  claim if result is some(knitting) {
    knitting.pattern == setup.pattern
      and knitting.facing == setup.facing
      and every mistake: Mistake { knitting.has(mistake) == setup.mistakes.has(mistake) }
  }

  if setup.mistakes.is_empty() { return none }
  var slips: [Slip?; column_count] = [none; column_count]
  for done, mistake in setup.mistakes {
    invariant every at, slip in slips {
      (slip is not none) == any earlier in 0..done { setup.mistakes[earlier].column == at }
    }

    if slips[mistake.column] is not none { return none }
    slips[mistake.column] = Slip { flaw: mistake.flaw, row: mistake.row }
  }

  OwnKnitting { pattern: setup.pattern, facing: setup.facing, slips }
}

spec fn OwnKnitting.has(self, mistake: Mistake) -> Bool {
  @slips[mistake.column] == Slip { flaw: mistake.flaw, row: mistake.row }
}

pub fn OwnKnitting.setup(self) -> Setup {
  claim result.pattern == @pattern and result.facing == @facing and not result.is_front_only
  claim every mistake: Mistake { result.mistakes.has(mistake) == @has(mistake) }

  var mistakes = List<Mistake>()
  for column, slip in @slips {
    if slip is some(it) {
      mistakes.push(Mistake { flaw: it.flaw, column, row: it.row })
    }
  }

  Setup { pattern: @pattern, mistakes, facing: @facing }
}
