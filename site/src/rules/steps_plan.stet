// Works out the steps for mending real knitting, by making the repair on a swatch.
import ./column { Hold }
import ./stitch { StitchNumber, column_count, column_of, number_of, row_count }
import ./swatch { Setup, Swatch }
import ./unraveling { sound_height }
import ./verdict
import ./steps { Step, StepsSoFar, is_free_to_work, is_work_in, outcome }

pub fn of(setup: Setup) -> List<Step> {
  proved require not setup.is_front_only

  // Following them exactly passes, with no move refused, no loop running and no stitch wasted.
  claim outcome(Swatch(setup), result) is some(mended)
    and verdict.passes(mended)
    and every at, column in mended.columns {
      column.hold == :needle
        and column.ran == 0
        and unraveling.of_column(mended, at).unnecessary() == 0
    }

  start = Swatch(setup)
  var so_far = StepsSoFar(start)
  for stitch in 1..=column_count {
    invariant so_far.start == start and has_got_to(start, so_far.piece, stitch - 1, 0)

    if so_far.piece.columns[column_of(stitch, setup.facing)].hold == :nothing {
      so_far.add(stitch, :pin)
    }
  }

  for stitch in 1..=column_count {
    invariant so_far.start == start and has_got_to(start, so_far.piece, column_count, stitch - 1)

    at = column_of(stitch, setup.facing)
    if so_far.piece.columns[at].stitches != setup.pattern.column(at) { mend(edit so_far, stitch) }
    if so_far.piece.columns[at].hold != :needle { so_far.add(stitch, :needle) }
  }

  // The swatch that the steps have led to is mended. Without this, the proof takes minutes to find.
  prove verdict.passes(so_far.piece)
  prove every at, column in so_far.piece.columns {
    column.hold == :needle
      and column.ran == 0
      and unraveling.of_column(so_far.piece, at).unnecessary() == 0
  }

  so_far.steps
}

// Makes a column match the pattern, and leaves its loop on the hook.
fn mend(edit so_far: StepsSoFar, stitch: StitchNumber) {
  spec before = old so_far.piece
  spec place = column_of(stitch, before.facing)
  spec chain = before.columns[place].stitches
  spec sound = sound_height(chain, before.pattern.column(place))
  proved require not before.is_front_only and before.columns.all(it => it.is_secured())
  proved require 1 <= sound and chain != before.pattern.column(place)
  claim so_far.start == old so_far.start and is_work_in(place, before, so_far.piece)
  claim so_far.piece.columns[place].stitches == before.pattern.column(place)
  claim so_far.piece.columns[place].hold == :hook
  claim so_far.piece.columns[place].unraveled
    == before.columns[place].unraveled + chain.size - sound

  facing = so_far.piece.facing
  at = column_of(stitch, facing)
  wanted = so_far.piece.pattern.column(at)
  first = sound_height(so_far.piece.columns[at].stitches, wanted)
  unsound = so_far.piece.columns[at].stitches.size - first
  if unsound > 0 { so_far.add(stitch, :release(unsound)) }

  // A twisted stitch on the needle has no strand above it, so either side would do.
  so_far.add(stitch, :hook(wanted.get(first)?.side_to_hook(facing) else :front))
  if so_far.piece.columns[at].live_loop().is_twisted { so_far.add(stitch, :twist) }

  // Without this, the proof takes minutes to find.
  prove is_work_in(at, before, so_far.piece)

  for row in first..row_count {
    invariant so_far.start == old so_far.start and is_work_in(at, before, so_far.piece)
    invariant so_far.piece.columns[at].unraveled == before.columns[at].unraveled + unsound
    invariant so_far.piece.columns[at].stitches == wanted[..row]
    invariant so_far.piece.columns[at].hold == :hook

    side = wanted[row].side_to_hook(facing)
    if so_far.piece.hook_side != side { so_far.add(stitch, :hook(side)) }
    so_far.add(stitch, :pull(row - first + 1, row_count - first, wanted[row].seen_from(facing)))
  }
}

// Counting from the right, this many stitches are safe, and this many are mended with no waste.
spec fn has_got_to(start: Swatch, now: Swatch, pinned: Int, mended: Int) -> Bool {
  now.pattern == start.pattern
    and now.facing == start.facing
    and not now.is_front_only
    and every at, column in now.columns {
      found = start.columns[at]
      wanted = start.pattern.column(at)
      stitch = number_of(at, start.facing)
      column.ran == 0
        and column.original == found.stitches
        and if stitch <= mended {
          column.stitches == wanted
            and column.hold == :needle
            and column.unraveled == found.stitches.size - sound_height(found.stitches, wanted)
        } else {
          column.stitches == found.stitches
            and column.unraveled == 0
            and column.hold
              == if found.hold == :nothing and stitch <= pinned { Hold.pin } else { found.hold }
        }
    }
}
