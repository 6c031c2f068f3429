// Puts the coach's advice into words, with the reason for it.
import ../rules/coach { Advice }
import ../rules/stitch { ColumnIndex, Row }
import ../rules/swatch { Swatch }
import ../rules/unraveling

pub const finished = "That all looks right. Check your repair."

// For when the learner hasn't yet chosen the column that the advice is about.
pub fn where_to_look(swatch: Swatch, advice: Advice) -> Text {
  number = advice.at + 1
  match swatch.columns[advice.at].hold {
    :nothing => "The loop in column {number} is loose. Choose that column on the swatch."
    :needle => "Column {number} doesn’t match the chart. Choose it on the swatch."
    :pin | :hook => "Column {number} isn’t back on the needle. Choose it on the swatch."
  }
}

pub fn what_to_do(swatch: Swatch, advice: Advice) -> Text {
  column = swatch.columns[advice.at]
  match advice.move {
    :pin => "Pin this loop, or it will run while you work on another."
    :release => {
      sound = unraveling.sound_height(column.stitches, swatch.pattern.column(advice.at))
      "To reach the mistake, release this column until the live loop is in row {sound}."
    }
    :hook(_) if column.live_loop().is_twisted => "This loop is twisted. Put the hook through it."
    :twist => "The loop’s legs are crossed. Twist it to open them."
    :hook(_) if swatch.is_front_only and column.hold == :hook =>
      "Turning the work took the hook to the rear. Put it in again from the front."
    :hook(_) if swatch.is_front_only => "Catch the loop with the hook, from the front."
    :hook(side) => "{next_stitch(swatch, advice.at)}, so hook the loop from the {side.name}."
    :turn => "{next_stitch(swatch, advice.at)}. Turn the work, and it will be a knit."
    :pull(row) => "The lowest loose strand belongs to row {row + 1}. Pull it through."
    :needle => "No strands are left. Put the loop onto the needle."
  }
}

fn next_stitch(swatch: Swatch, at: ColumnIndex) -> Text {
  row: Row = swatch.columns[at].stitches.size
  kind = swatch.pattern.column(at)[row].seen_from(swatch.facing)
  "Row {row + 1} should be a {kind.name} on this face"
}
