import test_tabs { css, open_tab }
import ./steps { click_each }

with test_tabs

test "the page fits a phone, with the swatch and its tools on one screen" {
  set_time_limit(120s)
  tab = open_tab("/?lesson=8")
  tab.set_reduced_motion(true)
  tab.resize(360, 740)
  click_each(tab, ["Column 1", "Turn the work"])
  expect not tab.overflows_horizontally(css("html"))
  expect not tab.overflows_horizontally(css(".reading"))
  tools = tab.bounding_box(css(".toolbox"))
  expect tools.y + tools.height - tab.bounding_box(css(".stage")).y <= 740.0
  tab.click("Check my repair")
  expect not tab.overflows_horizontally(css("html"))
}

test "the page survives being poked at random" {
  set_time_limit(120s)
  tab = open_tab("/?lesson=8")
  tab.run_random_steps(60)
  expect tab.count(css("h1")) == 1
}
