import test_tabs { css, open_tab }
import ./steps { click_each, loose_rows, pull }

with test_tabs

test "a repair is still there after a reload" {
  tab = open_tab("/")
  click_each(tab, ["Column 5", "Hook from the front"])
  pull(tab, [7, 8])
  tab.reload()
  tab.click("Column 5")
  expect loose_rows(tab) == "9 10"
}
