import test_tabs { BrowserTab, css, open_tab }
import ./page_helpers { click_each, commentary, release }
import ./visits { OnlyVisit, Visits }

with test_tabs, Visits = OnlyVisit {}

// Presses whatever the coach rings until it rings nothing, and returns all that it said.
fn follow(tab: BrowserTab) -> List<Text> {
  var said = tab.texts(css(".hint"))
  while tab.count(css(".advised")) > 0 {
    tab.click(css(".advised"))
    said += tab.texts(css(".hint"))
  }

  said
}

test "the coach starts the first lesson, and talks the learner back from a skipped strand" {
  tab = open_tab("/")
  expect tab.name_of(css(".advised")) == "Column 5"
  click_each(tab, ["Column 5", "Hook from the front", "Pull row 7", "Pull row 8", "Pull row 10"])
  click_each(tab, ["Turn the work", "Column 1"])
  expect follow(tab) == [
    "Column 5 isn’t back on the needle. Choose it on the swatch.",
    "To reach the mistake, release this column until the live loop is in row 8.",
    "Row 9 should be a purl on this face, so hook the loop from the rear.",
    "The lowest loose strand belongs to row 9. Pull it through.",
    "The lowest loose strand belongs to row 10. Pull it through.",
    "No strands are left. Put the loop onto the needle.",
    "That all looks right. Check your repair.",
  ]
}

test "in the garter lesson the coach has the hook put in again after each turn" {
  tab = open_tab("/?lesson=5")
  click_each(tab, ["Coach", "Column 4"])
  expect follow(tab)[..7] == [
    "Catch the loop with the hook, from the front.",
    "Row 6 should be a purl on this face. Turn the work, and it will be a knit.",
    "Turning the work took the hook to the rear. Put it in again from the front.",
    "The lowest loose strand belongs to row 6. Pull it through.",
    "Row 7 should be a purl on this face. Turn the work, and it will be a knit.",
    "Turning the work took the hook to the rear. Put it in again from the front.",
    "The lowest loose strand belongs to row 7. Pull it through.",
  ]
}

test "in each later lesson the coach waits to be asked, and then leads to a tidy repair" {
  set_time_limit(120s)
  lesson = each(2..=8)
  tab = open_tab("/?lesson={lesson}")
  expect tab.count(css(".advised")) == 0
  tab.click("Coach")
  _ = follow(tab)
  tab.click("Check my repair")
  expect tab.is_visible("Mended, without a stitch wasted")
  expect tab.texts(css(".lesson.done")) == ["{lesson}"]
}

fn hint_shown(tab: BrowserTab) -> Text { tab.texts(css(".hint")).join("") }

test "the coach has a twisted stitch released to, hooked and twisted open" {
  tab = open_tab("/?lesson=3")
  tab.click("Coach")
  expect hint_shown(tab) == "Column 3 doesn’t match the chart. Choose it on the swatch."
  tab.click("Column 3")
  release(tab, 4)
  expect hint_shown(tab) == "This loop is twisted. Put the hook through it."
  tab.click("Hook from the front")
  expect hint_shown(tab) == "The loop’s legs are crossed. Twist it to open them."
  tab.click("Twist")
  expect commentary(tab) == "You gave the loop half a turn, and now its legs lie open."
  expect hint_shown(tab) == "The lowest loose strand belongs to row 7. Pull it through."
}

test "with two loose loops, the coach has one pinned before the other is mended" {
  tab = open_tab("/?lesson=6")
  tab.click("Coach")
  expect hint_shown(tab) == "The loop in column 8 is loose. Choose that column on the swatch."
  click_each(tab, ["Column 8", "Hook from the front"])
  expect hint_shown(tab) == "The loop in column 3 is loose. Choose that column on the swatch."
  tab.click("Column 3")
  expect hint_shown(tab) == "Pin this loop, or it will run while you work on another."
}
