// The pattern's chart, and beside it the chosen column read out in words, row for row.
import ./bench
import ./chart { PatternChart }
import ./rules/stitch { ColumnIndex, row_count }
import ./words/readout

pub view Reading() {
  <section class="reading">
    <div>
      <h3>{bench.piece.pattern.label()} <small>"Right side. A dot is a purl."</small></h3>
      <PatternChart pattern={bench.piece.pattern} outlined={bench.selected}/>
    </div>
    if bench.selected is some(at) {
      <ColumnReading at={at}/>
    } else {
      <p class="muted">
        "Choose a column, and its stitches are read out here to compare with the chart."
      </p>
    }
  </section>
}

view ColumnReading(at: ColumnIndex) {
  live facing = bench.piece.facing
  live wanted = bench.piece.pattern.column(at)

  <div>
    <h3>"Your column {at + 1}" <small>"On the {@facing.label}"</small></h3>
    <ul>
      for row in reverse 0..row_count {
        <li>
          <span class="sr-only">
            "Row {row + 1} should be a {@wanted[row].seen_from(@facing).name}: "
          </span>
          <span class="found">{readout.of_row(bench.piece.columns[at], row, @facing)}</span>
        </li>
      }
    </ul>
  </div>
}
