import test_tabs { css, open_tab }
import ./page_helpers { click_each, drawn_bumps }
import ./visits { OnlyVisit, Visits }

with test_tabs, Visits = OnlyVisit {}

test "another lesson starts afresh, and Undo can't bring the last one back" {
  tab = open_tab("/")
  click_each(tab, ["Column 5", "Pin the loop", "Turn the work", "Lesson 2: A stray bump"])
  expect tab.texts(css(".brief :is(h2, small)")) == ["A stray bump", "Lesson 2 of 8"]
  expect tab.is_disabled("Undo") and tab.count(css(".column[aria-pressed=true]")) == 0
  expect drawn_bumps(tab, 7, 232.0) == [7] and drawn_bumps(tab, 5, 360.0) == []
  tab.back()
  expect tab.texts(css(".lesson[aria-current]")) == ["1"]
}
