import test_tabs { css, open_tab }
import ./page_helpers { charted, drawn_bumps, open_with_every_fault }
import ./visits { OnlyVisit, Visits }

with test_tabs, Visits = OnlyVisit {}

test "the chart shows the pattern, and the swatch shows the mistake" {
  tab = open_tab("/?lesson=8")
  expect tab.count(css(".pattern-chart .purl")) == 12
  expect tab.count(css(".pattern-chart .column-3:is(.dye-5, .dye-7) .purl")) == 2
  expect tab.attribute(css(".pattern-chart .column-3.dye-7"), "transform") == "translate(117 63)"
  expect drawn_bumps(tab, 3, 488.0) == [5] and drawn_bumps(tab, 7, 232.0) == [5, 7]
}

test "every kind of fault gets a dark square and its own symbol, whichever face is in view" {
  column = each(1, 9)
  tab = open_with_every_fault(column)
  if each(false, true) { tab.click("Turn the work") }
  tab.click("Check my repair")
  expect charted(tab, ".repair-chart", column) == [
    "", "dark cross", "dark arrows", "dark arrows", "dark bar", "dot", "dark dot", "dark", "",
    "dark bar",
  ]
  expect tab.count(css(".faulty")) == 7 and tab.count(css(".symbol")) == 5
}
