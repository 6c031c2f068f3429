import test_tabs { css, open_tab }
import ./page_helpers { click_each, open_with_every_fault, ringed_rows }
import ./visits { OnlyVisit, Visits }

with test_tabs, Visits = OnlyVisit {}

test "the dropped loop is ringed, and no column is chosen until the learner picks one" {
  tab = open_tab("/")
  expect tab.attribute(css(".loose-ring"), "cx") == "360"
  expect tab.attribute(css(".loose-ring"), "cy") == "268"
  expect tab.count(css(".veil")) == 0
  tab.click("Column 2")
  expect tab.texts(css(".column[aria-pressed=true]")) == ["2"]
  expect tab.attribute(css(".veil.left"), "width") == "520"
}

test "the debrief rings every kind of fault and nothing else, on both faces" {
  (column, x) = each((1, 616), (9, 104))
  tab = open_with_every_fault(column)
  expect tab.count(css(".fault-mark")) == 0
  tab.click("Check my repair")
  expect ringed_rows(tab, x) == [2, 3, 4, 5, 7, 8, 10] and tab.count(css(".fault-mark")) == 7
  click_each(tab, ["Keep working", "Turn the work", "Check my repair"])
  expect ringed_rows(tab, 720 - x) == [2, 3, 4, 5, 7, 8, 10] and tab.count(css(".fault-mark")) == 7
}

test "a strand's button calls it skipped once it has been passed over" {
  tab = open_tab("/")
  click_each(tab, ["Column 5", "Hook from the front", "Loose strand of row 8"])
  expect [7, 9].map(row => tab.name_of(css(".strand.dye-{row}")))
    == ["Skipped strand of row 7", "Loose strand of row 9"]
}
