import test_tabs { css, open_tab }
import ./page_helpers { click_each, commentary, drawn_bumps, loose_rows }
import ./visits { OnlyVisit, Visits }

with test_tabs, Visits = OnlyVisit {}

test "another lesson starts afresh, and Undo can't bring the last one back" {
  tab = open_tab("/")
  click_each(tab, ["Column 5", "Pin the loop", "Turn the work", "Lesson 2: A stray bump"])
  expect tab.texts(css(".brief :is(h2, small)")) == ["A stray bump", "Lesson 2 of 8"]
  expect tab.is_disabled("Undo") and tab.count(css(".column[aria-pressed=true]")) == 0
  expect drawn_bumps(tab, 7, 232.0) == [7] and drawn_bumps(tab, 5, 360.0) == []
  tab.back()
  expect tab.texts(css(".lesson[aria-current]")) == ["1"]
}

test "a link to a lesson that doesn't exist opens the first" {
  tab = open_tab("/?lesson={each("0", "9", "soon")}")
  expect tab.texts(css(".lesson[aria-current]")) == ["1"]
}

test "the chart shows the pattern, and the swatch shows the mistake" {
  tab = open_tab("/?lesson=8")
  expect tab.count(css(".pattern-chart .purl")) == 12
  expect tab.count(css(".pattern-chart .column-3:is(.dye-5, .dye-7) .purl")) == 2
  expect tab.attribute(css(".pattern-chart .column-3.dye-7"), "transform") == "translate(117 63)"
  expect drawn_bumps(tab, 3, 488.0) == [5] and drawn_bumps(tab, 7, 232.0) == [5, 7]
}

test "the garter lesson has the learner turn the work and put the hook in again, to purl" {
  tab = open_tab("/?lesson=5")
  click_each(tab, ["Column 4", "Hook from the rear"])
  expect commentary(tab).ends_with("Turn the work instead.")
  click_each(tab, ["Hook from the front", "Turn the work", "Pull row 6"])
  expect loose_rows(tab) == "6 7 8 9 10"
  expect commentary(tab).ends_with("Put the hook in again from the front.")
  expect tab.name_of(css(".toolbox [aria-pressed=true]")) == "Hook from the rear"
  click_each(tab, ["Hook from the front", "Pull row 6"])
  expect commentary(tab) == "Row 6 is a knit on the wrong side, and so a purl on the right side."
  for row in 7..=10 {
    click_each(tab, ["Turn the work", "Hook from the front", "Pull row {row}"])
  }

  click_each(tab, ["Onto the needle", "Check my repair"])
  expect tab.texts(css(".figures dd")) == ["90 of 90", "9 of 9", "0 (0 needed)"]
  expect tab.texts(css(".lesson.done")) == ["5"]
}
