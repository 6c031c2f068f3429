// The steps that someone takes on their own needles, and what following them exactly does to a
// swatch. steps_plan.stet works them out, words/steps_text.stet puts them into words, and
// steps_dialog.stet shows them.
import ./stitch { ColumnIndex, Kind, Row, Side, StitchNumber, column_of, row_count }
import ./swatch { Move, Swatch }

// None of these turns the work. A strand is numbered from the lowest, as in "1 of 4", and its kind
// is as it looks from the side that's facing.
pub type Action =
  | pin
  | release(rows: Int)
  | hook(Side)
  | twist
  | pull(number: Int, count: Int, kind: Kind)
  | needle

pub data Step { stitch: StitchNumber, action: Action }

// Some steps, and the swatch that they've led to so far.
pub type StepsSoFar {
  pub readonly start: Swatch,
  pub readonly steps: List<Step>,
  pub readonly piece: Swatch,
}
  claim outcome(@start, @steps) == @piece

pub fn StepsSoFar.new(start: Swatch) -> StepsSoFar { StepsSoFar { start, steps: [], piece: start } }

pub fn StepsSoFar.add(edit self, stitch: StitchNumber, action: Action) {
  proved require can_follow(@piece, Step { stitch, action })

  step = Step { stitch, action }
  @piece = follow(@piece, step)
  @steps.push(step)
}

// This is none if any of the steps can't be followed when its turn comes.
pub spec fn outcome(start: Swatch, steps: [Step]) -> Swatch? {
  last = steps.last() else return start
  piece = try outcome(start, steps[..steps.size - 1])
  if can_follow(piece, last) { follow(piece, last) } else { none }
}

// No move is refused. A pull takes the lowest loose strand, and makes the stitch that it says.
spec fn can_follow(piece: Swatch, step: Step) -> Bool {
  at = column_of(step.stitch, piece.facing)
  height = piece.columns[at].stitches.size
  match step.action {
    :release(rows) => 0 < rows < height
    :pull(number, count, kind) => 1 <= number <= count
      and count - number + 1 == row_count - height
      and (kind == :knit) == (piece.hook_side == :front)
      and piece.refusal(:pull(height), at) is none
    :pin => piece.refusal(:pin, at) is none
    :hook(side) => piece.refusal(:hook(side), at) is none
    :twist => piece.refusal(:twist, at) is none
    :needle => piece.refusal(:needle, at) is none
  }
}

fn follow(take piece: Swatch, step: Step) -> Swatch {
  at = column_of(step.stitch, piece.facing)
  match step.action {
    :pin => make(edit piece, :pin, at)
    :release(rows) => release(edit piece, at, rows)
    :hook(side) => make(edit piece, :hook(side), at)
    :twist => make(edit piece, :twist, at)
    :pull(number, count, _) => make(edit piece, :pull(row_count - 1 - (count - number)), at)
    :needle => make(edit piece, :needle, at)
  }

  piece
}

fn release(edit piece: Swatch, at: ColumnIndex, rows: Int) {
  spec before = old piece.columns[at]
  claim if is_free_to_work(old piece, at) and 0 < rows < before.stitches.size {
    is_work_in(at, old piece, piece)
      and piece.columns[at].stitches == before.stitches[..before.stitches.size - rows]
      and piece.columns[at].unraveled == before.unraveled + rows
      and piece.columns[at].hold == :nothing
  }

  for done in 0..rows {
    invariant if is_free_to_work(old piece, at) and rows < before.stitches.size {
      is_work_in(at, old piece, piece)
        and piece.columns[at].stitches == before.stitches[..before.stitches.size - done]
        and piece.columns[at].unraveled == before.unraveled + done
        and (done == 0 or piece.columns[at].hold == :nothing)
    }

    make(edit piece, :release, at)
  }
}

fn make(edit piece: Swatch, move: Move, at: ColumnIndex) {
  piece.make(move, at) catch _ { panic("only a step that can be followed is added") }
}

// No other loop would run if this column were worked.
pub spec fn is_free_to_work(piece: Swatch, at: ColumnIndex) -> Bool {
  every other, column in piece.columns { other == at or column.is_secured() }
}

// The work hasn't been turned, only this column has been touched, and its loop hasn't run.
pub spec fn is_work_in(at: ColumnIndex, before: Swatch, now: Swatch) -> Bool {
  now.pattern == before.pattern
    and now.facing == before.facing
    and now.is_front_only == before.is_front_only
    and now.columns[at].original == before.columns[at].original
    and now.columns[at].ran == before.columns[at].ran
    and every other, column in now.columns { other == at or column == before.columns[other] }
}
