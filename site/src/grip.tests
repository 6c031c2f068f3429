import random
import test_tabs { BrowserTab, css, open_blank_tab, open_tab }
import ./page_helpers { click_each, loose_rows, pull }
import ./visits { OnlyVisit, Visits }

with test_tabs, Visits = OnlyVisit {}

test "dragging the live loop down releases a row for each row passed, until it's let go" {
  set_time_limit(120s)
  tab = open_tab("/?lesson=2")
  tab.set_reduced_motion(true)
  tab.click("Column 5")
  unit = tab.bounding_box(css(".stage")).width / 720.0
  tab.point_at(css(".stage"), 360.0 * unit, 84.0 * unit)
  tab.pointer_down()
  tab.point_at(css(".stage"), 380.0 * unit, (84.0 + 3.0 * 46.0) * unit)
  expect loose_rows(tab) == "8 9 10"
  tab.pointer_up()
  tab.point_at(css(".stage"), 360.0 * unit, 400.0 * unit)
  expect loose_rows(tab) == "8 9 10"
}

test "a touch that's interrupted keeps what it released, and another stops at the cast-on" {
  set_time_limit(120s)
  tab = open_blank_tab()
  tab.add_touch_screen()
  tab.set_reduced_motion(true)
  tab.visit("/?lesson=2")
  tab.tap("Column 5")
  unit = tab.bounding_box(css(".stage")).width / 720.0
  tab.finger_down(css(".stage"), 360.0 * unit, 84.0 * unit)
  tab.finger_move(css(".stage"), 360.0 * unit, 130.0 * unit)
  tab.cancel_touch()
  expect loose_rows(tab) == "10"
  tab.finger_down(css(".stage"), 360.0 * unit, 130.0 * unit)
  tab.finger_move(css(".stage"), 360.0 * unit, 605.0 * unit)
  tab.finger_up()
  expect loose_rows(tab) == "2 3 4 5 6 7 8 9 10"
}

test "dragging past a skipped strand doesn't release a sound stitch below it" {
  set_time_limit(120s)
  tab = open_tab("/")
  tab.set_reduced_motion(true)
  click_each(tab, ["Column 5", "Hook from the front"])
  pull(tab, [7, 9, 10])
  point_at_row(tab, 10)
  tab.pointer_down()
  point_at_row(tab, 7)
  expect loose_rows(tab) == "8 9 10"
}

test "whatever strands a column is made of, a drag leaves just the loops at or below the pointer" {
  set_time_limit(120s)
  var rng = random.new(each(0..4))
  pulled = rng.sample(List.filled_by(8, i => i + 3), rng.between(2, 6))
  tab = open_tab("/?pattern=rib&stitch=dropped&column=5&down=8")
  tab.set_reduced_motion(true)
  click_each(tab, ["Column 5", "Hook from the front"])
  pull(tab, pulled)

  // In whichever order they were pulled, there's a loop at the height of each row that was used.
  heights = [1, 2] + pulled.sorted()
  top = heights[heights.size - 1]
  point_at_row(tab, top)
  tab.pointer_down()
  for row in reverse 1..=top {
    point_at_row(tab, row)
    expect 10 - tab.count(css(".row-chip.loose")) == heights.count(height => height <= row)
  }
}

// Points at where a live loop in this row of the middle column would be.
fn point_at_row(tab: BrowserTab, row: Int) {
  unit = tab.bounding_box(css(".stage")).width / 720.0
  tab.point_at(css(".stage"), 360.0 * unit, F64(544 - 46 * row) * unit)
}
