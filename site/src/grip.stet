// A handle on the live loop. Dragging it down releases each loop that the pointer passes.
import icons { Icon }
import ./bench
import ./picture/knitting
import ./rules/stitch { ColumnIndex }

data Drag {
  pointer: Int,
  // These two are in the screen's pixels.
  row_height: F64,
  next_row_y: F64,
  // Whether each row that's still to be passed had a loop when the drag began, lowest first.
  has_loop: List<Bool>,
}

pub view Grip(at: ColumnIndex, ...div) {
  var drag: Drag? = none

  // The grip is one row tall, so it measures a row at whatever size the picture is drawn.
  fn begin(event: PointerEvent) {
    if event.button != 0 { return }
    column = bench.piece.columns[at]
    @drag = Drag {
      pointer: event.id,
      row_height: event.height,
      next_row_y: event.client_y + event.height * 0.8,
      has_loop: List.filled_by(knitting.loop_level(column) + 1, row => column.has_used(row)),
    }
  }

  fn follow(event: PointerEvent) {
    var loops_passed = 0
    if edit @drag is some(held) and held.pointer == event.id {
      while event.client_y >= held.next_row_y and held.has_loop.pop() is some(has_loop) {
        held.next_row_y += held.row_height
        if has_loop { loops_passed += 1 }
      }
    }

    for _ in 0..loops_passed {
      if bench.can_release() { bench.make(:release) }
    }
  }

  <div
    aria-hidden="true"
    title="Drag down to unravel"
    on.pointerdown={begin(event)}
    on.pointermove={follow(event)}
    on.pointerup={@drag = none}
    on.pointercancel={@drag = none}
    ...
  >
    <Icon name={icons.chevrons_down}/>
  </div>
}
