// Compares a repair with its pattern.
import ./column { Column }
import ./stitch { ColumnIndex, Row, Stitch, column_count, row_count }
import ./swatch { Swatch }

// What can be wrong where a row crosses a column. A strand is `skipped` once the chain has gone
// past it, and until then it's only `unworked`.
pub type Fault = unworked | skipped | out_of_order | reversed | twisted

pub fn passes(swatch: Swatch) -> Bool {
  // The repair passes exactly when every stitch matches and no loop is unsecured.
  claim result == every at, column in swatch.columns {
    column.stitches == swatch.pattern.column(at) and (column.hold == :needle or column.hold == :pin)
  }

  for at, column in swatch.columns {
    if not column.is_secured() or column.stitches != swatch.pattern.column(at) { return false }
  }

  true
}

// Whether a loose strand has been left behind, by a later row's strand or by the needle.
pub fn is_skipped(column: Column, strand: Row) -> Bool {
  is_passed = column.hold == :needle or column.stitches.any(stitch => stitch.strand > strand)
  is_passed and not column.has_used(strand)
}

// Whether the stitch at this place in the chain is above a later row's or below an earlier row's.
pub fn is_out_of_order(stitches: [Stitch], place: Int) -> Bool {
  strand = stitches[place].strand
  stitches[..place].any(below => below.strand > strand)
    or stitches[place..].any(above => above.strand < strand)
}

// Two stitches cross if they're in one order in the chain, and their rows are in the other.
pub spec fn crosses_another(chain: [Stitch], place: Int) -> Bool {
  any other in 0..chain.size {
    (other < place) != (chain[other].strand < chain[place].strand)
  }
}

// A stitch is judged by the row that its yarn belongs to, so one skipped strand is one fault, and
// doesn't put the blame on all the stitches above it.
pub fn fault_at(swatch: Swatch, at: ColumnIndex, row: Row) -> Fault? {
  spec chain = swatch.columns[at].stitches

  // A row with no stitch is skipped if the needle or a later row has gone past it.
  claim if chain.all(it => it.strand != row) {
    is_passed = swatch.columns[at].hold == :needle or any later in chain { later.strand > row }
    result == if is_passed { Fault.skipped } else { Fault.unworked }
  }

  // A row's stitch is named for the gravest thing that's wrong with it, if anything is.
  claim every place, made in chain {
    if made.strand == row {
      if crosses_another(chain, place) {
        result == :out_of_order
      } else if made.kind != swatch.pattern.column(at)[row].kind {
        result == :reversed
      } else if made.is_twisted {
        result == :twisted
      } else {
        result is none
      }
    }
  }

  fault_in(swatch.columns[at], swatch.pattern.column(at)[row])
}

fn fault_in(column: Column, wanted: Stitch) -> Fault? {
  place = column.stitches.find_where(stitch => stitch.strand == wanted.strand) else {
    return if is_skipped(column, wanted.strand) { :skipped } else { :unworked }
  }

  if is_out_of_order(column.stitches, place) { return :out_of_order }
  if column.stitches[place].kind != wanted.kind { return :reversed }
  if column.stitches[place].is_twisted { return :twisted }
  none
}

pub fn rows_with(swatch: Swatch, at: ColumnIndex, fault: Fault?) -> List<Row> {
  claim every row in 0..row_count { result.has(row) == (fault_at(swatch, at, row) == fault) }

  stitch.rows_where(row => fault_at(swatch, at, row) == fault)
}

pub fn matching_count(swatch: Swatch) -> Int {
  // The debrief says that all the stitches match only when no row of any column has a fault.
  claim (result == row_count * column_count) == every at in 0..column_count {
    every row in 0..row_count { fault_at(swatch, at, row) is none }
  }

  List.filled_by(column_count, at => rows_with(swatch, at, none).size).sum()
}

// The debrief never calls a column faultless when it differs from the pattern, and never blames one
// that matches.
pub proof fn faults_tell_the_truth(swatch: Swatch, at: ColumnIndex) {
  spec is_faultless = every row in 0..row_count { fault_at(swatch, at, row) is none }
  claim is_faultless == (swatch.columns[at].stitches == swatch.pattern.column(at))

  if is_faultless {
    faultless_rows_match(swatch.columns[at], swatch.pattern.column(at), row_count)
  }
}

// Whenever a later row's strand was used before an earlier row's, both rows are marked.
pub proof fn wrong_order_shows(swatch: Swatch, at: ColumnIndex, first: Int, second: Int) {
  spec chain = swatch.columns[at].stitches

  require 0 <= first < second < chain.size and chain[first].strand > chain[second].strand

  claim fault_at(swatch, at, chain[first].strand) == :out_of_order
  claim fault_at(swatch, at, chain[second].strand) == :out_of_order
  claim not passes(swatch)
}

// Whenever a strand was used while an earlier one was left loose, the earlier one is marked.
pub proof fn skipping_shows(swatch: Swatch, at: ColumnIndex, earlier: Row, later: Row) {
  require earlier < later and swatch.columns[at].has_used(later)
  require not swatch.columns[at].has_used(earlier)
  claim fault_at(swatch, at, earlier) == :skipped and not passes(swatch)
}

// This goes up a row at a time. The next row's strand is somewhere in the chain, and if it weren't
// the next stitch, it would be above a later row's.
proof fn faultless_rows_match(column: Column, wanted: [Stitch], height: Int) {
  require 0 <= height <= wanted.size
  require every row, stitch in wanted { stitch.strand == row and not stitch.is_twisted }
  require every stitch in wanted { fault_in(column, stitch) is none }
  claim column.stitches.size >= height
  claim every row in 0..height { column.stitches[row] == wanted[row] }

  if height > 0 { faultless_rows_match(column, wanted, height - 1) }
}
