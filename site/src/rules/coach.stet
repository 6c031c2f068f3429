// Works out the next move toward a finished repair, from whatever state the swatch is in.
import ./stitch { ColumnIndex, Stitch, column_count, row_count }
import ./swatch { Move, Swatch }
import ./unraveling

pub data Advice { move: Move, at: ColumnIndex }

// Gives none once every column matches the pattern and is on the needle.
pub fn advise(swatch: Swatch) -> Advice? {
  claim if result is some(advice) { swatch.refusal(advice.move, advice.at) is none }
  claim (result is none) == every at, column in swatch.columns {
    column.stitches == swatch.pattern.column(at) and column.hold == :needle
  }

  // The coach never has the fabric tugged while a loop could run.
  claim if result is some(advice) and advice.move is :turn | :release | :pull(_) {
    every other, column in swatch.columns {
      column.hold != :nothing or (other == advice.at and advice.move == :release)
    }
  }

  // A pull that the coach advises makes the pattern's next stitch, on top of a faultless chain.
  claim if result is some(advice) and advice.move is :pull(strand) {
    made = Stitch.hooked(strand, swatch.hook_side, swatch.facing)
    swatch.columns[advice.at].stitches + [made] == swatch.pattern.column(advice.at)[..strand + 1]
  }

  // The coach never advises a release in a chain that has nothing wrong with it.
  claim if result is some(advice) and advice.move == :release {
    any row, made in swatch.columns[advice.at].stitches {
      made != swatch.pattern.column(advice.at).get(row)
    }
  }

  // Nor does it have a sound loop twisted, or an unmended column put back on the needle.
  claim if result is some(advice) {
    column = swatch.columns[advice.at]
    match advice.move {
      :twist => column.live_loop().is_twisted
      :needle => column.stitches == swatch.pattern.column(advice.at)
      else => true
    }
  }

  // Nor does it take the hook out of one column's loop to use it in another.
  claim if result is some(advice) and advice.move is :hook(_) {
    every other, column in swatch.columns { other == advice.at or column.hold != :hook }
  }

  at = try column_to_mend(swatch)
  for other in 0..column_count {
    if other != at and swatch.columns[other].hold == :nothing {
      return Advice { move: :pin, at: other }
    }
  }

  Advice { move: next_move(swatch, at), at }
}

fn is_finished(swatch: Swatch, at: ColumnIndex) -> Bool {
  swatch.columns[at].hold == :needle and swatch.columns[at].stitches == swatch.pattern.column(at)
}

// The column that's on the hook comes first, and then one that could run.
fn column_to_mend(swatch: Swatch) -> ColumnIndex? {
  claim if result is some(at) { not is_finished(swatch, at) }

  if swatch.hooked_column() is some(at) { return at }
  if swatch.columns.find_where(column => column.hold == :nothing) is some(at) { return at }
  for at in 0..column_count {
    if not is_finished(swatch, at) { return at }
  }

  none
}

fn next_move(swatch: Swatch, at: ColumnIndex) -> Move {
  proved require not is_finished(swatch, at)
  claim swatch.refusal(result, at) is none

  column = swatch.columns[at]
  wanted = swatch.pattern.column(at)
  height = column.stitches.size
  is_on_hook = column.hold == :hook

  if height > unraveling.sound_height(column.stitches, wanted) and column.can_unravel() {
    return :release
  }

  if column.live_loop().is_twisted {
    return if is_on_hook { :twist } else { :hook(:front) }
  }

  if height >= row_count { return :needle }

  side = wanted[height].side_to_hook(swatch.facing)
  if side == :rear and swatch.is_front_only {
    // A loose loop would run as the work was turned.
    return if is_on_hook { :turn } else { :hook(:front) }
  }

  if is_on_hook and swatch.hook_side == side { :pull(height) } else { :hook(side) }
}
