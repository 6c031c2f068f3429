import test_tabs { BrowserTab, css, open_tab, wait }
import ./page_helpers { click_each, drawn_bumps }
import ./visits { OnlyVisit, Visits }

with test_tabs, Visits = OnlyVisit {}

// The feet of a knit are the only part of row 7 that reaches the back of the fabric.
fn is_knitted_in(tab: BrowserTab) -> Bool { tab.count(css(".depth-0 .dye-7.column-5")) == 1 }

test "a strand takes a moment to become a stitch, unless the learner has asked for less motion" {
  set_time_limit(120s)
  is_reduced = each(false, true)
  tab = open_tab("/")
  tab.set_reduced_motion(is_reduced)
  click_each(tab, ["Column 5", "Hook from the front", "Pull row 7"])
  wait(50ms)
  expect is_knitted_in(tab) == is_reduced
  wait(400ms)
  expect is_knitted_in(tab)
}

test "turning the work while the yarn is still moving leaves the right picture" {
  tab = open_tab("/")
  click_each(tab, ["Column 5", "Pin the loop", "Column 1", "Release a row", "Hook from the rear"])
  click_each(tab, ["Pull row 10", "Onto the needle"])
  wait(100ms)
  tab.click("Turn the work")
  expect drawn_bumps(tab, 1, 104.0) == [2, 3, 4, 5, 6, 7, 8, 9]
}
