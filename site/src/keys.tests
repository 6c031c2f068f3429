import test_tabs { BrowserTab, css, open_tab }
import ./page_helpers { loose_rows }
import ./visits { OnlyVisit, Visits }

with test_tabs, Visits = OnlyVisit {}

fn press_keys(tab: BrowserTab, keys: Str) {
  for key in keys.split(' ') { tab.press(key) }
}

test "a whole repair can be made from the keyboard, which then leaves the debrief alone" {
  tab = open_tab("/?lesson=3")
  press_keys(tab, "right right right d d d d p t r x 7 8 9 0 n")
  tab.click("Check my repair")
  press_keys(tab, "d ctrl+z")
  expect tab.is_visible("Mended, without a stitch wasted")
}

test "the arrows follow the screen on both faces, and stop at its edge" {
  tab = open_tab("/?lesson=2")
  press_keys(tab, "left left left left left left")
  expect tab.texts(css(".column[aria-pressed=true]")) == ["9"]
  press_keys(tab, "t left")
  expect tab.texts(css(".column[aria-pressed=true]")) == ["8"]
}

test "a held key releases only one row, and Ctrl+Z takes that back" {
  tab = open_tab("/?lesson=2")
  tab.press("left")
  tab.key_down("d")
  tab.key_repeat("d")
  tab.key_up("d")
  expect loose_rows(tab) == "10"
  tab.press("ctrl+z")
  expect loose_rows(tab) == ""
}
