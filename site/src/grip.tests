import test_tabs { css, open_blank_tab, open_tab }
import ./steps { loose_rows }

with test_tabs

test "dragging the live loop down releases a row for each row passed, until it's let go" {
  set_time_limit(120s)
  tab = open_tab("/?lesson=2")
  tab.set_reduced_motion(true)
  tab.click("Column 5")
  unit = tab.bounding_box(css(".stage")).width / 720.0
  tab.point_at(css(".stage"), 360.0 * unit, 84.0 * unit)
  tab.pointer_down()
  tab.point_at(css(".stage"), 380.0 * unit, (84.0 + 3.0 * 46.0) * unit)
  expect loose_rows(tab) == "8 9 10"
  tab.pointer_up()
  tab.point_at(css(".stage"), 360.0 * unit, 400.0 * unit)
  expect loose_rows(tab) == "8 9 10"
}

test "a touch that's interrupted keeps what it released, and another stops at the cast-on" {
  set_time_limit(120s)
  tab = open_blank_tab()
  tab.add_touch_screen()
  tab.set_reduced_motion(true)
  tab.visit("/?lesson=2")
  tab.tap("Column 5")
  unit = tab.bounding_box(css(".stage")).width / 720.0
  tab.finger_down(css(".stage"), 360.0 * unit, 84.0 * unit)
  tab.finger_move(css(".stage"), 360.0 * unit, 130.0 * unit)
  tab.cancel_touch()
  expect loose_rows(tab) == "10"
  tab.finger_down(css(".stage"), 360.0 * unit, 130.0 * unit)
  tab.finger_move(css(".stage"), 360.0 * unit, 605.0 * unit)
  tab.finger_up()
  expect loose_rows(tab) == "2 3 4 5 6 7 8 9 10"
}
