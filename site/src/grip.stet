// A handle on the live loop. Dragging it down releases a row for each row that the pointer passes.
import icons { Icon }
import ./bench

// These are in the screen's pixels.
data Drag { pointer: Int, row_height: F64, next_release_y: F64 }

pub view Grip(...div) {
  var drag: Drag? = none

  // The grip is one row tall, so it measures a row at whatever size the picture is drawn.
  fn begin(event: PointerEvent) {
    if event.button != 0 { return }
    @drag = Drag {
      pointer: event.id,
      row_height: event.height,
      next_release_y: event.client_y + event.height * 0.8,
    }
  }

  fn follow(event: PointerEvent) {
    if edit @drag is some(held) and held.pointer == event.id {
      while event.client_y >= held.next_release_y and bench.can_release() {
        held.next_release_y += held.row_height
        bench.make(:release)
      }
    }
  }

  <div
    aria-hidden="true"
    title="Drag down to unravel"
    on.pointerdown={begin(event)}
    on.pointermove={follow(event)}
    on.pointerup={@drag = none}
    on.pointercancel={@drag = none}
    ...
  >
    <Icon name={icons.chevrons_down}/>
  </div>
}
