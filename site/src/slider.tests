import random
import test_tabs { BrowserTab, css, in_row, open_blank_tab, wait }
import ./page_helpers { Entry, click_each, entered_mistakes, open_form, purl_count }
import ./visits { OnlyVisit, Visits }

with test_tabs, Visits = OnlyVisit {}

const rows = "Rows below the needle"
const stitches = "Stitches from the right"

fn open_on_phone() -> BrowserTab {
  tab = open_blank_tab()
  tab.add_touch_screen()
  tab.resize(390, 800)
  tab.visit("/")
  tab.tap("Your own mistake")
  tab
}

// Scrolls the form until the top of a control is at this height in the window.
fn bring_to(tab: BrowserTab, target: Str, height: F64) {
  tab.scroll_by(css(".composer"), 0.0, tab.bounding_box(target).y - height)
}

// Puts a finger on a control, this share of the way across it, and slides it by each offset in
// turn.
fn slide(tab: BrowserTab, target: Str, across: F64, offsets: [(F64, F64)]) {
  box = tab.bounding_box(target)
  (x, y) = (box.width * across, box.height / 2.0)
  tab.finger_down(target, x, y)
  for (dx, dy) in offsets {
    // The control moves as the form scrolls.
    tab.finger_move(target, x + dx, y + dy + box.y - tab.bounding_box(target).y)
  }

  tab.finger_up()
  wait(1s)
}

test "a swipe from a slider only scrolls the form, and a sideways drag or a tap sets the slider" {
  set_time_limit(120s)
  tab = open_on_phone()
  for slider in [rows, stitches] {
    bring_to(tab, slider, 740.0)
    slide(tab, slider, 0.9, [(0.0, -150.0)])
    expect tab.bounding_box(slider).y < 700.0
    expect entered_mistakes(tab) == [(5, "dropped", 3)]
  }

  slide(tab, rows, 0.4, [(tab.bounding_box(rows).width * 0.6, 0.0)])
  expect entered_mistakes(tab) == [(5, "dropped", 8)]
  slide(tab, stitches, 0.01, [])
  expect entered_mistakes(tab) == [(9, "dropped", 8)]
  expect tab.texts(css(".mistake label:has(input)")) == ["{rows}: 8", "{stitches}: 9"]
}

// All that's been entered, as the fields hold it and as the form shows it.
fn entered(tab: BrowserTab) -> (List<Entry>, List<Text>, Int) {
  words = tab.texts(css(".composer :is(label, .alert)"))
  choices = [tab.value("Pattern"), tab.value("Facing me")]
  (entered_mistakes(tab), words + choices, purl_count(tab))
}

const controls: List<Text> = [
  "Pattern",
  "Purl in column 4, row 2",
  "Swap column 3",
  "Facing me",
  in_row("Mistake 1", "The stitch is"),
  in_row("Mistake 1", rows),
  in_row("Mistake 1", stitches),
  "Remove mistake 1",
  in_row("Mistake 2", rows),
  in_row("Mistake 2", stitches),
  "Add a mistake",
  "Rehearse it",
]

// How far a finger goes sideways before it swipes, and how far in all. Any flatter start is a drag.
const slants: List<(F64, F64)> = [
  (9.0, 0.0), (-9.0, 20.0), (5.0, 20.0), (0.0, -40.0), (0.0, 48.0), (0.0, -48.0),
]

test "a swipe from any kind of control, at any slant that scrolls, changes nothing at any time" {
  set_time_limit(120s)
  var rng = random.new(each(0..2))
  tab = open_on_phone()
  click_each(tab, ["Swap row 3", "Add a mistake"])
  before = entered(tab)
  for control in controls {
    bring_to(tab, control, 400.0)
    box = tab.bounding_box(control)
    (x, y) = (box.width * (0.2 + 0.6 * rng.float()), box.height / 2.0)
    tab.finger_down(control, x, y)
    expect entered(tab) == before

    // The finger wavers, and then goes whichever way there's room to scroll, at up to 45 degrees.
    (waver, dx) = slants[rng.below(slants.size)]
    tab.finger_move(control, x + waver, y)
    dy = if tab.bounding_box("Pattern").y < -100.0 { 48.0 } else { -48.0 }
    tab.finger_move(control, x + dx, y + dy)
    tab.finger_up()
    expect tab.bounding_box(control).y != box.y and entered(tab) == before
  }
}

test "a tap or a sideways drag sets either slider to each of its numbers" {
  set_time_limit(120s)
  tab = open_on_phone()
  is_drag = each(false, true)
  bring_to(tab, rows, 400.0)
  width = tab.bounding_box(rows).width
  for place in 0..9 {
    across = 0.02 + 0.12 * F64(place)
    start = if place < 5 { 0.9 } else { 0.1 }
    for slider in [rows, stitches] {
      if is_drag {
        slide(tab, slider, start, [(width * (across - start), 0.0)])
      } else {
        slide(tab, slider, across, [])
      }
    }

    expect entered_mistakes(tab) == [(9 - place, "dropped", place)]
    expect tab.texts(css(".mistake label:has(input)"))
      == ["{rows}: {place}", "{stitches}: {9 - place}"]
  }
}

test "a mouse sets a slider as soon as it's pressed, and drags it until it's let go" {
  set_time_limit(120s)
  tab = open_form()
  tab.focus(stitches)
  width = tab.bounding_box(stitches).width
  tab.point_at(stitches, width * 0.02, 12.0)
  tab.pointer_down()
  expect tab.value(stitches) == "9"
  tab.point_at(stitches, width * 0.74, 60.0)
  tab.pointer_up()
  tab.point_at(stitches, width * 0.5, 12.0)
  expect entered_mistakes(tab) == [(3, "dropped", 3)]
}

// How far across the window the preview has the ladder, whose top row is the flattest.
fn ladder_x(tab: BrowserTab) -> F64 {
  columns = List.filled_by(9, at => tab.bounding_boxes(css(".preview .dye-10.column-{at + 1}")))
  flattest = columns.min_by(boxes => boxes.sum(it => it.height).to_int_clamped(0, 9999))
  (flattest else panic("there are columns"))[0].x
}

fn value_after(tab: BrowserTab, slider: Str, keys: [Str]) -> Text {
  for key in keys { tab.press_in(slider, key) }
  tab.value(slider)
}

test "on either side, the left arrow counts more stitches from the right, and moves the mistake left" {
  set_time_limit(120s)
  tab = open_form()
  tab.type("Facing me", each("The right side", "The wrong side"))
  middle = ladder_x(tab)
  expect value_after(tab, stitches, ["left", "left", "left"]) == "8"
  expect ladder_x(tab) < middle - 50.0
  expect value_after(tab, stitches, ["left", "left"]) == "9"
  expect value_after(tab, stitches, ["right"]) == "8"
  expect value_after(tab, stitches, ["down"]) == "7"
  expect value_after(tab, stitches, ["up"]) == "8"
  expect value_after(tab, rows, ["left"]) == "2"
  expect entered_mistakes(tab) == [(8, "dropped", 2)]
}

test "on every slider, the arrows go where the mouse would, and up is always more" {
  set_time_limit(120s)
  tab = open_form()
  slider = each(rows, stitches)
  tab.focus(slider)
  width = tab.bounding_box(slider).width
  var left_to_right = List<Text>()
  for place in 0..9 {
    tab.point_at(slider, width * (0.02 + 0.12 * F64(place)), 12.0)
    tab.pointer_down()
    tab.pointer_up()
    left_to_right.push(tab.value(slider))
  }

  // Each key is pressed once too often, and the knob stays at the end.
  rising = left_to_right.sorted()
  for (key, numbers) in [("left", left_to_right.reversed()), ("right", left_to_right)] {
    for number in numbers[1..] + [numbers[8]] { expect value_after(tab, slider, [key]) == number }
  }

  expect value_after(tab, slider, ["home", "down"]) == rising[0]
  for number in rising[1..] + [rising[8]] { expect value_after(tab, slider, ["up"]) == number }
  expect value_after(tab, slider, ["down"]) == rising[7]
}
