// A knitting chart. As on paper, it shows the right side, with row 1 at the bottom and column 1 at
// the right. A knit is a blank square, and a purl is a dot.
import ./rules/pattern { Pattern }
import ./rules/stitch { ColumnIndex, Row, column_count, row_count }

const cell = 18

pub view PatternChart(pattern: Pattern, outlined: ColumnIndex? = none) {
  <Grid class="pattern-chart" aria-label="Chart of the pattern, {pattern.label}">
    for at in 0..column_count {
      for row, stitch in pattern.column(at) key row {
        <Square at={at} row={row}>
          if stitch.kind == :purl { <circle class="purl" r="3"/> }
        </Square>
      }
    }
    if outlined is some(at) {
      <rect class="outline" x={left_of(at)} width={cell} height={cell * row_count} rx="3"/>
    }
  </Grid>
}

fn left_of(at: ColumnIndex) -> Int { (column_count - 1 - at) * cell }
fn top_of(row: Row) -> Int { (row_count - 1 - row) * cell }

view Grid(children: view(), ...svg) {
  <svg viewBox="-2 -2 186 198" role="img" ...>
    for row in 0..row_count {
      <text x={cell * column_count + 11} y={top_of(row) + 13}>"{row + 1}"</text>
    }
    for at in 0..column_count {
      <text x={left_of(at) + cell / 2} y={cell * row_count + 13}>"{at + 1}"</text>
    }
    children()
  </svg>
}

view Square(at: ColumnIndex, row: Row, children: view(), ...g) {
  <g
    class="square dye-{row + 1} column-{at + 1}"
    transform="translate({left_of(at) + cell / 2} {top_of(row) + cell / 2})"
    ...
  >
    <rect x="-8.5" y="-8.5" width="17" height="17" rx="2"/>
    children()
  </g>
}
