// A slider that a finger can scroll past. The browser's own moves as soon as it's touched, before
// it knows whether that's a swipe. So slider.css hides touches from it, and it gets just the taps,
// as clicks. A finger's sideways drag is followed here.

// A finger that has gone this many pixels has shown which way it's going.
const slop = 16.0

// This has to match the knob that Stet's look draws, which is this many pixels wide at the usual
// text size, and grows with larger text. A knob's middle stops half its width from each end, so
// with any other number, a drag and a tap at the same point can set different values.
const knob_width = 16.0

// Where a finger landed.
data Finger { id: Int, x: F64, y: F64, is_dragging: Bool = false }

pub view Slider(
  label: Str,
  number: Int,
  lowest: Int,
  highest: Int,
  is_from_right: Bool = false,
  on.set: Int,
) {
  var finger: Finger? = none

  fn land(event: PointerEvent) {
    if not event.touch and not event.pen { return }
    @finger = Finger { id: event.id, x: event.client_x, y: event.client_y }
  }

  fn follow(event: PointerEvent) {
    held = @finger else return
    if held.id != event.id { return }
    if not held.is_dragging {
      (across, down) = ((event.client_x - held.x).abs(), (event.client_y - held.y).abs())
      if max(across, down) < slop { return }
      @finger = if across > down { Finger { ..held, is_dragging: true } } else { none }
      if @finger is none { return }
    }

    from_left = (event.x - knob_width / 2.0) / (event.width - knob_width)
    share = if is_from_right { 1.0 - from_left } else { from_left }
    on.set((F64(lowest) + share * F64(highest - lowest)).round().to_int_clamped(lowest, highest))
  }

  // The look only mirrors a slider that runs from the right, so its own arrows would go backward.
  fn press(event: KeyEvent) {
    if not is_from_right { return }
    match event.key {
      "ArrowLeft" => if number < highest { on.set(number + 1) }
      "ArrowRight" => if number > lowest { on.set(number - 1) }
      else => return
    }

    event.prevent_default()
  }

  <input
    type="range"
    aria-label={label}
    dir={if is_from_right { "rtl" } else { "ltr" }}
    min={lowest}
    max={highest}
    value={number}
    on.input={on.set(value)}
    on.keydown={press(event)}
    on.pointerdown={land(event)}
    on.pointermove={follow(event)}
    on.pointerup={@finger = none}
    on.pointercancel={@finger = none}
  />
}
