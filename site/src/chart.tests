import test_tabs { css }
import ./page_helpers { charted, open_with_every_fault }
import ./visits { OnlyVisit, Visits }

with test_tabs, Visits = OnlyVisit {}

test "every kind of fault gets a dark square and its own symbol, whichever face is in view" {
  column = each(1, 9)
  tab = open_with_every_fault(column)
  if each(false, true) { tab.click("Turn the work") }
  tab.click("Check my repair")
  expect charted(tab, ".repair-chart", column) == [
    "", "dark cross", "dark arrows", "dark arrows", "dark bar", "dot", "dark dot", "dark", "",
    "dark bar",
  ]
  expect tab.count(css(".faulty")) == 7 and tab.count(css(".symbol")) == 5
}
