import test_tabs { BrowserTab, css, open_blank_tab, open_tab }
import ./page_helpers { click_each, pull, release }
import ./visits { OnlyVisit, Visits }

with test_tabs, Visits = OnlyVisit {}

test "a lesson is ticked only when it passes, and stays ticked after a reload" {
  tab = open_tab("/")
  click_each(tab, ["Column 5", "Hook from the front"])
  pull(tab, [7, 8, 9, 10])
  tab.click("Check my repair")
  expect tab.count(css(".lesson.done")) == 0
  click_each(tab, ["Keep working", "Onto the needle", "Check my repair"])
  tab.reload()
  expect tab.name_of(css(".lesson.done")) == "Lesson 1: The dropped stitch, passed"
}

fn ticked(tab: BrowserTab) -> List<Text> { tab.texts(css(".lesson.done")) }

fn hook_up_and_check(tab: BrowserTab, rows: [Int]) {
  tab.click("Hook from the front")
  pull(tab, rows)
  click_each(tab, ["Pin the loop", "Check my repair"])
}

fn expect_no_pass(tab: BrowserTab, finding: Str) {
  expect tab.texts(css(".findings .fault b")) == [finding]
  expect tab.texts(css(".figures dd"))[1] == "9 of 9"
  expect ticked(tab) == [] and tab.is_visible("Not mended yet")
  expect tab.count(css(".tone-praise, .debrief .tip")) == 0
}

test "a lesson isn't ticked or praised with its mistake still in, though every loop is secure" {
  (lesson, finding) =
    each((2, "Reversed stitch in column 7, row 7"), (3, "Twisted stitch in column 3, row 6"))
  tab = open_tab("/?lesson={lesson}")
  tab.click("Check my repair")
  expect_no_pass(tab, finding)
}

const botches: List<(List<Int>, Text)> = [
  ([7, 8, 9], "Loose strand in column 5, row 10"),
  ([7, 8, 10], "Skipped strand in column 5, row 9"),
  ([7, 8, 10, 9], "Strands out of order in column 5, rows 9 and 10"),
]

test "a lesson isn't ticked or praised for a botched repair, though every loop is secure" {
  (rows, finding) = each(botches)
  tab = open_tab("/")
  tab.click("Column 5")
  hook_up_and_check(tab, rows)
  expect_no_pass(tab, finding)
}

test "two tabs each tick their own lesson, and a later failure takes neither tick away" {
  set_time_limit(120s)
  (first, second) = (open_tab("/?lesson=1"), open_tab("/?lesson=1"))
  click_each(second, ["Lesson 2: A stray bump", "Column 7"])
  first.click("Column 5")
  release(second, 4)
  hook_up_and_check(second, [7, 8, 9, 10])
  expect ticked(first) == ["2"] and second.count(css(".tone-praise, .debrief .tip")) == 2
  hook_up_and_check(first, [7, 8, 9, 10])
  click_each(second, ["Start over", "Check my repair"])
  second.reload()
  expect ticked(first) == ["1", "2"] and ticked(second) == ["1", "2"]
}

test "saving a long repair neither takes a tick away nor gives one" {
  tab = open_tab("/")
  tab.click("Column 5")
  hook_up_and_check(tab, [7, 8, 9, 10])
  tab.click("Lesson 6: Two runaways")
  for _ in 0..12 { tab.click("Turn the work") }
  tab.reload()
  expect ticked(tab) == ["1"]
}

test "the ticks that an earlier version of the page saved are kept" {
  tab = open_blank_tab()
  tab.store(:local, "knitting-rescue", `{"passed":[5,2]}`)
  tab.visit("/?lesson=5")
  tab.click("Turn the work")
  tab.reload()
  expect ticked(tab) == ["2", "5"]
}
