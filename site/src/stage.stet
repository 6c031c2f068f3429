// The swatch on its mat, with the buttons that lie over it.
import ./bench
import ./picture/knitting { Knitting }
import ./picture/layout
import ./picture/yarn
import ./rules/stitch { ColumnIndex, column_count, row_count }

pub view Stage() {
  <div class="stage">
    <p class="facing">"Facing you: " <b>"the {bench.piece.facing.label}"</b></p>
    <div class="work">
      <svg viewBox="0 0 {layout.width} {layout.height}" role="img" aria-label="The swatch">
        if bench.selected is some(at) {
          <rect class="spotlight" x={column_x(at) - 33.0} y="32" width="66" height="566" rx="16"/>
        }
        <Knitting swatch={bench.piece} spans={yarn.lay_out(bench.piece)}/>
        <LooseLoopRings/>
      </svg>
      for at in 0..column_count { <ColumnButton at={at}/> }
    </div>
    for row in 0..row_count {
      <span class="row-number dye-{row + 1}" style.--y={layout.row_y(row)} aria-hidden="true">
        "{row + 1}"
      </span>
    }
  </div>
}

fn column_x(at: ColumnIndex) -> F64 { layout.column_x(at, bench.piece.facing) }

view LooseLoopRings() {
  for at, column in bench.piece.columns key at {
    if column.hold == :nothing {
      center = knitting.loop_center(bench.piece, at)
      <circle class="loose-ring" cx={center.x} cy={center.y} r="33"/>
    }
  }
}

view ColumnButton(at: ColumnIndex) {
  <button
    class="plain column"
    style.--x={column_x(at)}
    aria-label="Column {at + 1}"
    aria-pressed={bench.selected == at}
    on.click={bench.select(at)}
  >
    <span>"{at + 1}"</span>
  </button>
}
