// The pattern's chart, and beside it the chosen column read out in words, row for row.
import ./bench
import ./chart { PatternChart }
import ./rules/stitch { ColumnIndex, row_count }
import ./words/readout

pub view Reading() {
  <section class="reading">
    <div>
      <h3>{bench.piece.pattern.label()} <small>"Right side. A dot is a purl."</small></h3>
      <div class="chart">
        <PatternChart pattern={bench.piece.pattern} outlined={bench.selected}/>
      </div>
    </div>
    if bench.selected is some(at) {
      <ColumnReading at={at}/>
    } else {
      <p class="muted">
        "Choose a column, and its stitches are read out here to compare with the chart."
      </p>
    }
  </section>
}

view ColumnReading(at: ColumnIndex) {
  live facing = bench.piece.facing

  <div>
    <h3>"Your column {at + 1}" <small>"On the {@facing.label}"</small></h3>
    <div class="line heads" aria-hidden="true">
      <span class="wanted">"Should be"</span><span>"Is"</span>
    </div>
    <ul>
      for row in reverse 0..row_count {
        wanted = readout.wanted_in(bench.piece, at, row)
        <li class="line">
          <span class="wanted" aria-hidden="true">{wanted}</span>
          <span class="sr-only">"Row {row + 1} should be a {wanted}: "</span>
          <span class="found">{readout.of_row(bench.piece.columns[at], row, @facing)}</span>
        </li>
      }
    </ul>
  </div>
}
