import test_tabs { BrowserTab, css, open_tab }
import ./page_helpers { check_repair, click_each, pull, rehearse, release, tidy }
import ./visits { OnlyVisit, Visits }

with test_tabs, Visits = OnlyVisit {}

test "a tidy repair passes, and leads to the next lesson" {
  tab = open_tab("/?lesson=3")
  tab.click("Column 3")
  release(tab, 4)
  click_each(tab, ["Hook from the front", "Twist"])
  pull(tab, [7, 8, 9, 10])
  tab.click("Onto the needle")
  expect check_repair(tab) == tidy(4)
  expect tab.count(css(".findings li, .faulty, .fault-mark")) == 0
  tab.click("Next lesson")
  expect tab.texts(css(".lesson[aria-current]")) == ["4"] and tab.is_visible("Check my repair")
}

test "a repair that went too deep passes, and is told by how much" {
  tab = open_tab("/?lesson=2")
  tab.click("Column 7")
  release(tab, 6)
  tab.click("Hook from the front")
  pull(tab, [5, 6, 7, 8, 9, 10])
  tab.click("Onto the needle")
  said = check_repair(tab)
  expect said.summary == ["Mended, the long way round", "90 of 90", "9 of 9", "6 (4 needed)"]
  expect said.findings
    == [("Unnecessary unraveling in column 7", "It went 2 rows lower than it had to.")]
}

test "a skipped strand fails, and is marked on the chart and on the turned swatch" {
  tab = open_tab("/?lesson=2")
  tab.click("Column 7")
  release(tab, 4)
  tab.click("Hook from the front")
  pull(tab, [7, 9, 10])
  click_each(tab, ["Onto the needle", "Turn the work"])
  said = check_repair(tab)
  expect said.summary == ["Not mended yet", "89 of 90", "9 of 9", "4 (4 needed)"]
  expect said.titles() == ["Skipped strand in column 7, row 8"]
  expect tab.attribute(css(".faulty"), "transform") == "translate(45 45)"
  expect tab.attribute(css(".fault-mark"), "cx") == "488"
  expect tab.attribute(css(".fault-mark"), "cy") == "189"
  expect not tab.is_visible("Next lesson")
}

test "a loop that's left on the hook fails, and the learner can go back and secure it" {
  tab = open_tab("/")
  click_each(tab, ["Column 5", "Hook from the front"])
  pull(tab, [7, 8, 9, 10])
  hooked = check_repair(tab)
  expect hooked.summary == ["Not mended yet", "90 of 90", "8 of 9", "0 (0 needed)"]
  expect hooked.titles() == ["Unsecured loop in column 5"]
  expect tab.count(css(".loose-ring")) == 1
  click_each(tab, ["Keep working", "Pin the loop"])
  pinned = check_repair(tab)
  expect pinned.summary == tidy(0).summary
  expect pinned.titles() == ["Pinned loop in column 5"]
}

test "the repair's chart has the stitches as they are, and Start over restores the mistake" {
  tab = open_tab("/?lesson=4")
  click_each(tab, ["Column 2", "Release a row", "Hook from the rear", "Check my repair"])
  expect tab.count(css(".pattern-chart .purl")) == 30
    and tab.count(css(".repair-chart .purl")) == 28
  expect tab.count(css(".strand")) == 0
  tab.click("Start over")
  expect check_repair(tab).titles() == ["Reversed stitch in column 8, row 7"]
}

test "the repair's chart has a bar for each strand, a cross for a twist, and a reversed stitch as it is" {
  tab = open_tab("/?lesson=8")
  expect check_repair(tab).summary == ["Not mended yet", "82 of 90", "8 of 9", "0 (8 needed)"]
  expect tab.count(css(".faulty.column-8 [d='M-5 0H5']")) == 6
  expect tab.attribute(css(".faulty.column-5.dye-6 .symbol"), "d") == "M-4 -4L4 4M4 -4L-4 4"
  expect tab.count(css(".faulty.column-3.dye-7")) == 1 and tab.count(css(".faulty .purl")) == 0
}

test "the findings begin with the loop that can run, and go up each column from its lowest fault" {
  tab = open_tab("/?lesson=8")
  click_each(tab, ["Column 8", "Hook from the front"])
  pull(tab, [6, 5, 8])
  expect check_repair(tab).titles() == [
    "Unsecured loop in column 8",
    "Reversed stitch in column 3, row 7",
    "Twisted stitch in column 5, row 6",
    "Strands out of order in column 8, rows 5 and 6",
    "Skipped strand in column 8, row 7",
    "Loose strands in column 8, rows 9 and 10",
  ]
}

test "a pinned loop is sent to the needle only once its column is mended" {
  tab = open_tab("/")
  click_each(tab, ["Column 5", "Pin the loop", "Check my repair"])
  expect tab.texts(css(".findings li:not(.fault) > *"))
    == ["Pinned loop in column 5", "It’s safe there until the column is mended."]
  click_each(tab, ["Keep working", "Hook from the front"])
  pull(tab, [7, 8, 9, 10])
  tab.click("Pin the loop")
  said = check_repair(tab)
  expect said.summary == tidy(0).summary
  expect said.findings
    == [("Pinned loop in column 5", "It’s safe there. Move it to the needle before you knit on.")]
}

test "an unsecured loop's finding says to pin it, whether it's loose or on the hook" {
  tab = open_tab("/?lesson=6")
  click_each(tab, ["Column 8", "Hook from the front"])
  expect check_repair(tab).findings[..2].map(it => it.1) == [
    "Nothing is holding it, so it can run. Pin it.",
    "It would slide off as you put the hook down. Pin it.",
  ]
}

const twist_now = "It’s the live loop already, so twist it open on the hook."
const release_first = "Release until that row is the live loop, and twist it open on the hook."

test "a twisted stitch on the needle isn't to be released, and doing as I'm told wastes nothing" {
  set_time_limit(120s)
  tab = rehearse("1×1 rib", "right", [(6, "twisted", 0)])
  expect check_repair(tab).findings == [("Twisted stitch in column 6, row 10", twist_now)]
  click_each(tab, ["Keep working", "Column 6", "Hook from the rear", "Twist", "Onto the needle"])
  expect check_repair(tab) == tidy(0)
}

test "a twisted stitch lower down is to be released to, until it's the only one and the live loop" {
  set_time_limit(120s)
  tab = open_tab("/?lesson=3")
  expect check_repair(tab).findings == [("Twisted stitch in column 3, row 6", release_first)]
  click_each(tab, ["Keep working", "Column 3"])
  release(tab, 4)
  tab.click("Pin the loop")
  said = check_repair(tab)
  expect said.findings[0] == ("Twisted stitch in column 3, row 6", twist_now)
  expect said.titles()[1] == "Loose strands in column 3, rows 7 to 10"
  click_each(tab, ["Keep working", "Hook from the front", "Pull row 7", "Twist", "Pin the loop"])
  expect check_repair(tab).findings[0]
    == ("Twisted stitches in column 3, rows 6 and 7", release_first)
}

test "each kind of fault has its own remedy" {
  tab = open_tab("/?lesson=8")
  click_each(tab, ["Column 8", "Hook from the front"])
  pull(tab, [6, 5, 8])
  expect check_repair(tab).findings[1..] == [
    (
      "Reversed stitch in column 3, row 7",
      "Knit and purl are swapped. Release until that row is loose, and pull it the other way.",
    ),
    ("Twisted stitch in column 5, row 6", release_first),
    (
      "Strands out of order in column 8, rows 5 and 6",
      "Release until they’re all loose, and take them from the lowest up.",
    ),
    (
      "Skipped strand in column 8, row 7",
      "Release any rows above, and take the strands from the lowest up.",
    ),
    (
      "Loose strands in column 8, rows 9 and 10",
      "Pull each strand through the live loop, lowest first.",
    ),
  ]
}
