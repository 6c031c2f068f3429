import test_tabs { css, open_tab }

with test_tabs

test "the dropped loop is ringed, and no column is chosen until the learner picks one" {
  tab = open_tab("/")
  expect tab.attribute(css(".loose-ring"), "cx") == "360"
  expect tab.attribute(css(".loose-ring"), "cy") == "268"
  expect tab.count(css(".veil")) == 0
  tab.click("Column 2")
  expect tab.texts(css(".column[aria-pressed=true]")) == ["2"]
  expect tab.attribute(css(".veil.left"), "width") == "520"
}
