import test_tabs { css, open_tab }
import ./steps { click_each, pull }

with test_tabs

test "a lesson is ticked only when it passes, and stays ticked after a reload" {
  tab = open_tab("/")
  click_each(tab, ["Column 5", "Hook from the front"])
  pull(tab, [7, 8, 9, 10])
  tab.click("Check my repair")
  expect tab.count(css(".lesson.done")) == 0
  click_each(tab, ["Keep working", "Onto the needle", "Check my repair"])
  tab.reload()
  expect tab.name_of(css(".lesson.done")) == "Lesson 1: The dropped stitch, passed"
}
