// A knitting chart. As on paper, it shows the right side, with row 1 at the bottom and column 1 at
// the right. A knit is a blank square, and a purl is a dot.
import ./rules/pattern { Pattern }
import ./rules/stitch { ColumnIndex, Row, column_count, row_count }
import ./rules/swatch { Swatch }
import ./rules/verdict { Fault }

const cell = 18

pub view PatternChart(pattern: Pattern, outlined: ColumnIndex? = none) {
  <Grid class="pattern-chart" aria-label="Chart of the pattern, {pattern.label()}">
    for at in 0..column_count {
      for row, stitch in pattern.column(at) key row {
        <Square at={at} row={row}>
          if stitch.kind == :purl { <circle class="purl" r="3"/> }
        </Square>
      }
    }
    if outlined is some(at) {
      <rect class="outline" x={left_of(at)} width={cell} height={cell * row_count} rx="3"/>
    }
  </Grid>
}

// The swatch as it is. A square that differs from the pattern is dark.
pub view RepairChart(swatch: Swatch) {
  <Grid class="repair-chart" aria-label="Chart of your repair">
    for at, column in swatch.columns key at {
      for row in 0..row_count {
        fault = verdict.fault_at(swatch, at, row)
        <Square at={at} row={row} class.faulty={fault is not none}>
          if fault is some(found) and symbol_for(found) is some(symbol) {
            <path class="symbol" d={symbol}/>
          } else if column.stitches.any(it => it.strand == row and it.kind == :purl) {
            <circle class="purl" r="3"/>
          }
        </Square>
      }
    }
  </Grid>
}

// A strand is a bar, a twist is a cross, and a change of order is a double arrow. A reversed stitch
// shows as the knit or purl that it is.
table symbol_for(fault: Fault) -> Str? {
  :unworked or :skipped => "M-5 0H5"
  :twisted              => "M-4 -4L4 4M4 -4L-4 4"
  :out_of_order         => "M0 -6V6M-3 -3L0 -6L3 -3M-3 3L0 6L3 3"
  :reversed             => none
}

fn left_of(at: ColumnIndex) -> Int { (column_count - 1 - at) * cell }
fn top_of(row: Row) -> Int { (row_count - 1 - row) * cell }

view Grid(children: view(), ...svg) {
  <svg viewBox="-2 -2 186 198" role="img" ...>
    for row in 0..row_count {
      <text x={cell * column_count + 11} y={top_of(row) + 13}>"{row + 1}"</text>
    }
    for at in 0..column_count {
      <text x={left_of(at) + cell / 2} y={cell * row_count + 13}>"{at + 1}"</text>
    }
    children()
  </svg>
}

view Square(at: ColumnIndex, row: Row, children: view(), ...g) {
  <g
    class="square dye-{row + 1} column-{at + 1}"
    transform="translate({left_of(at) + cell / 2} {top_of(row) + cell / 2})"
    ...
  >
    <rect x="-8.5" y="-8.5" width="17" height="17" rx="2"/>
    children()
  </g>
}
