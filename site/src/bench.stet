// The repair that's in progress.
import ./rules/stitch { ColumnIndex }
import ./rules/swatch { Mistake, Setup, Swatch }

pub var piece =
  Swatch(Setup { pattern: :stockinette, mistakes: [Mistake { flaw: :dropped, column: 4, row: 5 }] })

// The column that the tools act on. Finding the right one is the learner's first job.
pub var selected: ColumnIndex? = none

pub fn select(at: ColumnIndex) { @selected = at }
