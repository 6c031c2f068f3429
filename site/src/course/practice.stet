// Exercises beyond the lessons: a copy of the learner's own mistake, or a surprise.
import random
import ../rules/column { Flaw }
import ../rules/pattern { Named, Pattern, first_five }
import ../rules/stitch { Face, column_count, row_count }
import ../rules/swatch { Mistake, Setup }
import ./exercise { Exercise }

pub type ColumnNumber = Int where 1 <= it <= column_count
pub type RowsDown = Int where 1 <= it <= row_count - 2

// A mistake as a knitter would describe it, counting down from the row on the needle.
pub data OwnMistake { pattern: Named, flaw: Flaw, column: ColumnNumber, rows_down: RowsDown }

const edge_warning =
  "A real edge comes undone in loops of two rows, and is mended differently. Here "
    + "it ladders like any other column, so this repair won’t carry over."

pub fn own(described: OwnMistake) -> Exercise {
  OwnMistake { pattern, flaw, column, rows_down } = described
  mistake = Mistake { flaw, column: column - 1, row: row_count - 1 - rows_down }
  is_edge = column == 1 or column == column_count
  Exercise {
    title: "A rehearsal",
    brief: "{pattern.label}, with a {flaw.name} stitch {rows_down.with_noun("row", "rows")} below the needle. "
      + "Try the repair here, where nothing can be spoiled"
      + if is_edge { "." } else { ", and then on the real thing." },
    tip: "Use a hook a little thinner than your needles. An uneven column usually settles with blocking.",
    warning: if is_edge { edge_warning } else { none },
    setup: Setup { pattern: Pattern(pattern), mistakes: [mistake] },
  }
}

// The same seed always gives the same swatch, so that a link to it can be shared.
pub fn mystery(seed: Int) -> Exercise {
  var rng = random.new(seed)
  var mistakes = List<Mistake>()
  count = rng.between(1, 3)
  for column in rng.sample(List.filled_by(column_count, at => at), count) {
    flaw = Flaw.all[rng.below(Flaw.all.size)]
    mistakes.push(Mistake { flaw, column, row: rng.between(3, 7) })
  }

  pattern = Pattern(first_five[rng.below(first_five.size)])
  Exercise {
    title: "A mystery swatch",
    brief: "Someone in the group has handed you this, and all they know is that it has "
      + "{count.with_noun("mistake", "mistakes")}. A twist is easiest to spot from the face where it’s a knit.",
    tip: "Look over both faces every few rows. A mistake is quicker to mend while it’s near the needle.",
    setup: Setup { pattern, mistakes, facing: Face.all[rng.below(2)] },
  }
}
