import test_tabs { css, open_tab }
import ./page_helpers { click_each, pull }
import ./visits { OnlyVisit, Visits }

with test_tabs, Visits = OnlyVisit {}

test "the chosen column is read out from the top, as it looks from the face in view" {
  tab = open_tab("/")
  click_each(tab, ["Column 5", "Hook from the rear", "Twist", "Pull row 7"])
  expect tab.texts(css(".found"))[2..6] == ["loose strand", "purl", "twisted knit", "knit"]
  tab.click("Turn the work")
  expect tab.texts(css(".found"))[2..6] == ["loose strand", "knit", "twisted purl", "purl"]
  expect tab.has_text(css(".reading"), "Row 7 should be a purl")
}

test "the chart outlines the chosen column, counting from the right" {
  tab = open_tab("/")
  tab.click("Column 8")
  expect tab.attribute(css(".outline"), "x") == "18"
}

test "strands that were used out of order aren't read out as sound stitches" {
  tab = open_tab("/")
  click_each(tab, ["Column 5", "Hook from the front"])
  pull(tab, [7, 9, 8, 10])
  expect tab.texts(css(".found"))[..4] == ["knit", "out of order", "out of order", "knit"]
}

test "a strand that has been passed over is read out as skipped, and those above it as loose" {
  tab = open_tab("/?lesson=8")
  click_each(tab, ["Column 8", "Hook from the front"])
  pull(tab, [6, 5, 8])
  expect tab.texts(css(".found"))[..6]
    == ["loose strand", "loose strand", "knit", "skipped strand", "out of order", "out of order"]
}

test "beside each row is what it should be, on the face in view" {
  tab = open_tab("/?lesson=7")
  tab.click("Column 6")
  expect tab.texts(css("li .wanted")).join(" ")
    == "purl knit purl knit purl knit purl knit purl knit"
  expect tab.texts(css(".reading li .found"))[4] == "knit"
  tab.click("Turn the work")
  expect tab.texts(css(".reading li > *"))[12..15] == ["knit", "Row 6 should be a knit:", "purl"]
}

test "the longest reading fits beside what it should be, on a narrow phone" {
  set_time_limit(120s)
  tab = open_tab("/")
  tab.resize(each(320, 360), 740)
  click_each(tab, ["Column 5", "Onto the needle"])
  expect tab.texts(css(".found"))[0] == "skipped strand"
  expect not tab.overflows_horizontally(css(".reading, .reading li"))
}
