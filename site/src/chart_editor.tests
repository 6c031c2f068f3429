import test_tabs { BrowserTab, css, open_blank_tab }
import ./page_helpers {
  charted, click_each, enter_mistakes, entered_mistakes, open_form, purl_count,
}
import ./visits { OnlyVisit, Visits }

with test_tabs, Visits = OnlyVisit {}

fn chart_name(tab: BrowserTab) -> Text {
  tab.texts(css(".composer .pattern-choice option:checked")).join("")
}

test "a chart takes the name of whichever pattern it equals, and editing it keeps the mistakes" {
  set_time_limit(120s)
  tab = open_form()
  enter_mistakes(tab, [(2, "twisted", 4), (7, "dropped", 1)])
  tab.type("Pattern", "Garter stitch")
  expect purl_count(tab) == 45
  tab.type("Pattern", "Stockinette")
  for column in [2, 4, 6, 8] { tab.click("Swap column {column}") }
  expect chart_name(tab) == "1×1 rib"
  tab.click("Purl in column 5, row 8")
  expect chart_name(tab) == "Your chart"
  tab.click("Purl in column 5, row 8")
  for row in [2, 4, 6, 8, 10] { tab.click("Swap row {row}") }
  expect chart_name(tab) == "Seed stitch"
  expect entered_mistakes(tab) == [(2, "twisted", 4), (7, "dropped", 1)]
}

test "the chart shows the right side whichever is facing, and the rehearsal is judged against it" {
  set_time_limit(120s)
  tab = open_form()
  tab.type("Facing me", each("The right side", "The wrong side"))
  click_each(tab, ["Purl in column 2, row 9", "Swap row 1"])
  expect tab.texts(css(".chart-editor [role=row]"))[9..]
    == ["● ● ● ● ● ● ● ● ● 1", "9 8 7 6 5 4 3 2 1"]
  expect tab.attribute(css("#chart-7-1"), "aria-pressed") == "true"
  tab.click("Rehearse it")
  expect tab.name_of(css(".pattern-chart")) == "Chart of the pattern, Your chart"
  expect charted(tab, ".pattern-chart", 2) == ["dot", "", "", "", "", "", "", "", "dot", ""]
  tab.click("Your own mistake")
  expect chart_name(tab) == "Your chart" and purl_count(tab) == 10
}

test "the keyboard reaches every square and number through one stop of the Tab key" {
  set_time_limit(120s)
  tab = open_form()
  tab.press_in("Pattern", "tab")
  for key in ["left", "up", "right", "down", "space"] { tab.press(key) }
  expect tab.is_focused("Purl in column 8, row 9") and purl_count(tab) == 1
  for key in ["end", "enter"] { tab.press(key) }
  expect tab.is_focused("Swap row 9") and purl_count(tab) == 8
  for _ in 0..10 { tab.press("down") }
  expect tab.is_focused("Swap row 1")
  for key in ["left", "down", "right", "enter"] { tab.press(key) }
  expect tab.is_focused("Swap column 1") and purl_count(tab) == 16
  tab.press("tab")
  expect tab.is_focused("Facing me")
}

test "on a phone, the form fits and its squares are big enough to tap" {
  set_time_limit(120s)
  tab = open_blank_tab()
  tab.add_touch_screen()
  tab.resize(360, 740)
  tab.visit("/")
  for label in ["Your own mistake", "Purl in column 1, row 1", "Swap row 10"] { tab.tap(label) }
  expect purl_count(tab) == 10 and not tab.overflows_horizontally(css(".composer"))
  expect tab.bounding_boxes(css(".chart-editor button")).all(it => min(it.width, it.height) >= 24.0)
}
