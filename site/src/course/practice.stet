// Exercises beyond the lessons: a copy of the learner's own knitting, or a surprise.
import random
import ../rules/column { Flaw }
import ../rules/pattern { Pattern, first_five }
import ../rules/stitch { Face, column_count }
import ../rules/swatch { Mistake, Setup }
import ./exercise { Exercise }
import ./own { OwnKnitting }

const edge_warning =
  "A real edge comes undone in loops of two rows, and is mended differently. Here "
    + "it ladders like any other column, so this repair won’t carry over."

pub fn warning_for(setup: Setup) -> Text? {
  claim (result is not none) == any mistake in setup.mistakes { mistake.column is 0 | 8 }

  is_edge = setup.mistakes.any(it => it.column == 0 or it.column == column_count - 1)
  if is_edge { edge_warning } else { none }
}

pub fn rehearsal(knitting: OwnKnitting) -> Exercise {
  setup = knitting.setup()
  warning = warning_for(setup)
  Exercise {
    title: "A rehearsal",
    brief: "{summary(setup)} Try the repair here, where nothing can be spoiled"
      + if warning is none { ", and then on the real thing." } else { "." },
    tip: "Use a hook a little thinner than your needles. An uneven column usually settles with blocking.",
    warning,
    setup,
  }
}

pub fn summary(setup: Setup) -> Text {
  [only] =
    setup.mistakes else return "{setup.pattern.label()}, with {setup.mistakes.size} mistakes."
  "{setup.pattern.label()}, with a {only.flaw.name} stitch {whereabouts(only)}."
}

fn whereabouts(mistake: Mistake) -> Text {
  match own.rows_down(mistake.row) {
    0 if mistake.flaw == :dropped => "just off the needle"
    0 => "on the needle"
    down => "{down.with_noun("row", "rows")} below the needle"
  }
}

// The same seed always gives the same swatch, so that a link to it can be shared.
pub fn mystery(seed: Int) -> Exercise {
  var rng = random.new(seed)
  var mistakes = List<Mistake>()
  count = rng.between(1, 3)
  for column in rng.sample(List.filled_by(column_count, at => at), count) {
    flaw = Flaw.all[rng.below(Flaw.all.size)]
    mistakes.push(Mistake { flaw, column, row: rng.between(3, 7) })
  }

  pattern = Pattern(first_five[rng.below(first_five.size)])
  Exercise {
    title: "A mystery swatch",
    brief: "Someone in the group has handed you this, and all they know is that it has "
      + "{count.with_noun("mistake", "mistakes")}. A twist is easiest to spot from the face where it’s a knit.",
    tip: "Look over both faces every few rows. A mistake is quicker to mend while it’s near the needle.",
    setup: Setup { pattern, mistakes, facing: Face.all[rng.below(2)] },
  }
}
