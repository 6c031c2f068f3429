// Fingers on the form, on a phone.
import test_tabs { BrowserTab, css, open_blank_tab, wait }
import ./steps { entered_mistakes }
import ./visits { OnlyVisit, Visits }

with test_tabs, Visits = OnlyVisit {}

const rows = "Rows below the needle"
const stitches = "Stitches from the right"

fn open_on_phone() -> BrowserTab {
  tab = open_blank_tab()
  tab.add_touch_screen()
  tab.resize(390, 800)
  tab.visit("/")
  tab.tap("Your own mistake")
  tab
}

// Scrolls the form until the top of a control is at this height in the window.
fn bring_to(tab: BrowserTab, target: Str, height: F64) {
  tab.scroll_by(css(".composer"), 0.0, tab.bounding_box(target).y - height)
}

// Puts a finger on a control, this share of the way across it, and slides it by each offset in
// turn.
fn slide(tab: BrowserTab, target: Str, across: F64, offsets: [(F64, F64)]) {
  box = tab.bounding_box(target)
  (x, y) = (box.width * across, box.height / 2.0)
  tab.finger_down(target, x, y)
  for (dx, dy) in offsets {
    // The control moves as the form scrolls.
    tab.finger_move(target, x + dx, y + dy + box.y - tab.bounding_box(target).y)
  }

  tab.finger_up()
  wait(1s)
}

test "a swipe from a slider only scrolls the form, and a sideways drag or a tap sets the slider" {
  set_time_limit(120s)
  tab = open_on_phone()
  for slider in [rows, stitches] {
    bring_to(tab, slider, 740.0)
    slide(tab, slider, 0.9, [(0.0, -150.0)])
    expect tab.bounding_box(slider).y < 700.0
    expect entered_mistakes(tab) == [(5, "dropped", 3)]
  }

  slide(tab, rows, 0.4, [(tab.bounding_box(rows).width * 0.6, 0.0)])
  expect entered_mistakes(tab) == [(5, "dropped", 8)]
  slide(tab, stitches, 0.01, [])
  expect entered_mistakes(tab) == [(9, "dropped", 8)]
  expect tab.texts(css(".mistake label:has(input)")) == ["{rows}: 8", "{stitches}: 9"]
}
