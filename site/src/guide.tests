import test_tabs { css, open_tab }
import ./visits { OnlyVisit, Visits }

with test_tabs, Visits = OnlyVisit {}

test "the guide draws each specimen, and closes again" {
  tab = open_tab("/")
  tab.click("Guide")
  for number in 1..=6 {
    expect tab.count(css(".specimens figure:nth-child({number}) .yarn")) > 0
  }

  tab.click("Close")
  expect tab.count(css(".specimens")) == 0
}
