// The swatch on its mat, with the buttons that lie over it.
import ./bench
import ./coaching
import ./grip { Grip }
import ./motion
import ./picture/knitting { Knitting }
import ./picture/layout
import ./rules/stitch { ColumnIndex, column_count, row_count }
import ./rules/verdict
import ./words/readout

pub view Stage() {
  <div class="stage">
    <p class="facing">"Facing you: " <b>"the {bench.piece.facing.label}"</b></p>
    <div class="work showing-{bench.piece.facing.name}">
      <svg viewBox="0 0 {layout.width} {layout.height}" role="img" aria-label="The swatch">
        <Knitting swatch={bench.piece} spans={motion.spans}/>
        if bench.is_debriefing {
          <FaultMarks/>
        } else if bench.selected is some(at) {
          <Veil except={at}/>
        }
        <LooseLoopRings/>
      </svg>
      for at in 0..column_count { <ColumnButton at={at}/> }
      if not bench.is_debriefing and bench.selected is some(at) {
        center = knitting.loop_center(bench.piece, at)
        <Grip key={at} at={at} class="loop-grip" style.--x={center.x} style.--y={center.y}/>
        if bench.piece.columns[at].hold == :hook { <StrandButtons at={at}/> }
      }
    </div>
    for row in 0..row_count {
      <span class="row-number dye-{row + 1}" style.--y={layout.row_y(row)} aria-hidden="true">
        "{row + 1}"
      </span>
    }
    if not bench.is_debriefing and bench.selected is some(at) { <ShouldBe at={at}/> }
  </div>
}

// On a narrow screen the read-out is far below, so this repeats part of it beside the swatch.
view ShouldBe(at: ColumnIndex) {
  <div class="should-be" aria-hidden="true">
    <p>"Column {at + 1} should be ↓"</p>
    for row in reverse 0..row_count {
      <span class="dye-{row + 1}" style.--y={layout.row_y(row)}>
        {readout.wanted_in(bench.piece, at, row)}
      </span>
    }
  </div>
}

fn column_x(at: ColumnIndex) -> F64 { layout.column_x(at, bench.piece.facing) }

// Dims every column but one.
view Veil(except: ColumnIndex) {
  live left = column_x(except) - layout.stitch_width / 2.0

  <rect class="veil left" width={@left} height={layout.height}/>
  <rect class="veil" x={@left + layout.stitch_width} width={layout.width} height={layout.height}/>
}

view FaultMarks() {
  for at in 0..column_count {
    for row in 0..row_count if verdict.fault_at(bench.piece, at, row) is not none {
      <ellipse class="fault-mark" cx={column_x(at)} cy={layout.row_y(row) + 7.0} rx="36" ry="23"/>
    }
  }
}

view LooseLoopRings() {
  for at, column in bench.piece.columns key at {
    if column.hold == :nothing or (bench.is_debriefing and not column.is_secured()) {
      center = knitting.loop_center(bench.piece, at)
      <circle class="loose-ring" cx={center.x} cy={center.y} r="33"/>
    }
  }
}

view ColumnButton(at: ColumnIndex) {
  <button
    class="plain column"
    class.advised={coaching.column == at}
    style.--x={column_x(at)}
    aria-label="Column {at + 1}"
    aria-pressed={bench.selected == at}
    disabled={bench.is_debriefing}
    on.click={bench.select(at)}
  >
    <span>"{at + 1}"</span>
  </button>
}

// The toolbox has the same buttons, so the Tab key passes these by.
view StrandButtons(at: ColumnIndex) {
  live column = bench.piece.columns[at]

  for row in @column.loose_strands() {
    <button
      class="plain strand dye-{row + 1}"
      style.--x={column_x(at)}
      style.--y={layout.row_y(row)}
      tabindex="-1"
      aria-label="{if verdict.is_skipped(@column, row) { "Skipped" } else { "Loose" }} strand of row {row + 1}"
      on.click={bench.make(:pull(row))}
    >
      <span>"{row + 1}"</span>
    </button>
  }
}

pub view Commentary() {
  <p class="commentary tone-{bench.remark.tone.name}" role="status">{bench.remark.text}</p>
}
