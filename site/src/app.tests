import test_tabs { css, open_tab }
import ./page_helpers { check_repair, click_each, pull, tidy }
import ./visits { OnlyVisit, Visits }

with test_tabs, Visits = OnlyVisit {}

test "README.md's example goes as it says" {
  tab = open_tab("/?lesson=1")
  click_each(tab, ["Column 5", "Hook from the front"])
  pull(tab, [7, 8, 9, 10])
  tab.click("Onto the needle")
  expect check_repair(tab) == tidy(0)
  click_each(tab, ["Start over", "Column 5", "Hook from the front"])
  pull(tab, [7, 9, 10])
  tab.click("Onto the needle")
  said = check_repair(tab)
  expect said.summary[0] == "Not mended yet"
  expect said.titles() == ["Skipped strand in column 5, row 8"]
}

test "the page fits a phone, with the swatch and its tools on one screen" {
  set_time_limit(120s)
  tab = open_tab("/?lesson=8")
  tab.set_reduced_motion(true)
  tab.resize(360, 740)
  click_each(tab, ["Column 1", "Turn the work"])
  expect not tab.overflows_horizontally(css("html"))
  expect not tab.overflows_horizontally(css(".reading"))
  tools = tab.bounding_box(css(".toolbox"))
  expect tools.y + tools.height - tab.bounding_box(css(".stage")).y <= 740.0
  tab.click("Check my repair")
  expect not tab.overflows_horizontally(css("html"))
}

test "the page survives being poked at random" {
  set_time_limit(120s)
  tab = open_tab("/?lesson=8")
  tab.run_random_steps(60)
  expect tab.count(css("h1")) == 1
}

test "a phone shows the swatch, the hook and pull buttons and what the column should be, all at once" {
  set_time_limit(120s)
  tab = open_tab("/?lesson=7")
  tab.set_reduced_motion(true)
  tab.resize(390, 800)
  click_each(tab, ["Coach", "Column 6"])
  expect tab.texts(css(".should-be span")).join(" ")
    == "purl knit purl knit purl knit purl knit purl knit"
  stage = tab.bounding_box(css(".stage"))
  for needed in [css(".should-be span"), css(".two-lines"), css(".row-chip")] {
    for box in tab.bounding_boxes(needed) {
      expect box.y >= stage.y and box.y + box.height <= stage.y + 800.0
      expect box.x >= 0.0 and box.x + box.width <= stage.x + stage.width
    }
  }

  // Each word is level with its row's number.
  expect tab.bounding_boxes(css(".should-be span")).map(it => it.y)
    == tab.bounding_boxes(css(".row-number")).map(it => it.y).reversed()
  tab.click("Turn the work")
  expect tab.texts(css(".should-be .dye-6")) == ["knit"]
}
