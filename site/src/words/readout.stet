// Says what lies where a row crosses a column, for someone who reads the words and not the picture.
import ../rules/column { Column }
import ../rules/stitch { ColumnIndex, Face, Row }
import ../rules/swatch { Swatch }
import ../rules/verdict

pub fn of_row(column: Column, row: Row, facing: Face) -> Text {
  place = column.stitches.find_where(it => it.strand == row) else {
    return if verdict.is_skipped(column, row) { "skipped strand" } else { "loose strand" }
  }

  if verdict.is_out_of_order(column.stitches, place) { return "out of order" }
  stitch = column.stitches[place]
  kind = stitch.seen_from(facing)
  if stitch.is_twisted { "twisted {kind.name}" } else { kind.name }
}

// What a row should be, on the face in view.
pub fn wanted_in(swatch: Swatch, at: ColumnIndex, row: Row) -> Str {
  // A row reads as what it should be just when it has no fault.
  claim (result == of_row(swatch.columns[at], row, swatch.facing))
    == (verdict.fault_at(swatch, at, row) is none)

  swatch.pattern.column(at)[row].seen_from(swatch.facing).name
}

// No fault hides, on either face: a row is read out as the pattern's stitch just when it has none.
pub proof fn every_fault_is_read_out(swatch: Swatch, at: ColumnIndex, row: Row, facing: Face) {
  spec wanted = swatch.pattern.column(at)[row].seen_from(facing)
  claim (of_row(swatch.columns[at], row, facing) == wanted.name)
    == (verdict.fault_at(swatch, at, row) is none)
}

// A strand that isn't a stitch in its place is called just what the debrief calls it.
pub proof fn strands_are_named_as_judged(swatch: Swatch, at: ColumnIndex, row: Row, facing: Face) {
  spec words = of_row(swatch.columns[at], row, facing)
  spec fault = verdict.fault_at(swatch, at, row)
  claim (words == "skipped strand") == (fault == :skipped)
  claim (words == "loose strand") == (fault == :unworked)
  claim (words == "out of order") == (fault == :out_of_order)
}
