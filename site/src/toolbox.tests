import test_tabs { css, open_tab }
import ./page_helpers { click_each, commentary, drawn_bumps, loose_rows, pull, release }
import ./visits { OnlyVisit, Visits }

with test_tabs, Visits = OnlyVisit {}

test "a tool that can't be used says why, and changes nothing" {
  tab = open_tab("/")
  tab.click("Release a row")
  expect commentary(tab) == "Choose a column of the swatch first."
  click_each(tab, ["Column 5", "Pull row 7"])
  expect commentary(tab) == "Put the hook through this column’s live loop first."
  expect loose_rows(tab) == "7 8 9 10" and tab.is_disabled("Undo")
}

test "a strand pulled from the rear is drawn as a bump, and as the only V on the other face" {
  tab = open_tab("/")
  click_each(tab, ["Column 5", "Hook from the rear", "Loose strand of row 7"])
  expect commentary(tab) == "Row 7 is a purl on the right side, and so a knit on the wrong side."
  tab.click("Hook from the front")
  pull(tab, [8, 9, 10])
  tab.click("Onto the needle")
  expect drawn_bumps(tab, 5, 360.0) == [7]
  tab.click("Turn the work")
  expect drawn_bumps(tab, 5, 360.0) == [2, 3, 4, 5, 6, 8, 9, 10]
  expect tab.texts(css(".facing")) == ["Facing you: the wrong side"]
  expect tab.texts(css(".two-lines small")) == ["knits on this face", "purls on this face"]
}

test "a second press on a strand doesn't pull another" {
  tab = open_tab("/")
  click_each(tab, ["Column 5", "Hook from the front"])
  tab.double_click("Pull row 7")
  expect loose_rows(tab) == "8 9 10"
  expect tab.texts(css(".strand")) == ["8", "9", "10"]
}

test "strands that are taken out of order are pointed out at once" {
  tab = open_tab("/")
  click_each(tab, ["Column 5", "Hook from the front", "Pull row 8"])
  expect commentary(tab).ends_with("You’ve left row 7 behind.")
  tab.click("Pull row 7")
  expect commentary(tab).ends_with("The column puckers: rows 7 and 8 are out of order.")
}

test "a loose loop runs when the work is turned, and a pinned one doesn't" {
  tab = open_tab("/")
  click_each(tab, ["Column 5", "Turn the work"])
  expect commentary(tab).ends_with("Nothing was holding column 5, which ran down a row!")
  click_each(tab, ["Pin the loop", "Turn the work"])
  expect loose_rows(tab) == "6 7 8 9 10"
  expect tab.count(css(".stage .pin")) == 1 and tab.count(css(".loose-ring")) == 0
}

test "Undo takes back a move, along with the run that it caused" {
  tab = open_tab("/")
  tab.click("Column 2")
  release(tab, 2)
  tab.click("Undo")
  expect loose_rows(tab) == "10"
  tab.click("Column 5")
  expect commentary(tab) == "Column 5 has its live loop in row 5, with nothing holding it."
}

test "moving the hook warns of the loop that it lets go, and Start over puts everything back" {
  tab = open_tab("/?lesson=6")
  click_each(tab, ["Column 3", "Hook from the front", "Column 8", "Hook from the rear"])
  expect commentary(tab).ends_with("That left the loop in column 3 loose.")
  click_each(tab, ["Pull row 8", "Column 3"])
  expect loose_rows(tab) == "5 6 7 8 9 10"
  click_each(tab, ["Start over", "Column 3"])
  expect loose_rows(tab) == "6 7 8 9 10"
}

test "a release names its rows, and the hook is drawn in the new loop, on the side that was chosen" {
  set_time_limit(120s)
  tab = open_tab("/?lesson=2")
  click_each(tab, ["Column 7", "Release a row"])
  expect commentary(tab) == "Row 10 is a loose strand now, and the live loop is in row 9."
  tab.click("Hook from the rear")
  expect tab.attribute(css(".hook.behind"), "style") is some(style)
    and style.contains("232px 130px")
  tab.click("Hook from the front")
  expect tab.count(css(".hook")) == 1 and tab.count(css(".hook.behind")) == 0
}

test "Undo brings back a repair after Start over, from the tools or from the debrief" {
  tab = open_tab("/")
  click_each(tab, ["Column 5", "Hook from the front"])
  pull(tab, [7, 8, 9])
  if each(false, true) { tab.click("Check my repair") }
  click_each(tab, ["Start over", "Column 5"])
  expect loose_rows(tab) == "7 8 9 10" and tab.is_disabled("Start over")
  expect tab.is_enabled("Undo")
  tab.click("Undo")
  expect loose_rows(tab) == "10"
  tab.click("Undo")
  expect loose_rows(tab) == "9 10"
}

test "a hook that's in from the front is in from the rear once the work is turned" {
  tab = open_tab("/")
  click_each(tab, ["Column 5", "Hook from the front", "Turn the work"])
  expect tab.name_of(css(".toolbox [aria-pressed=true]")) == "Hook from the rear"
  expect tab.count(css(".hook.behind")) == 1
  expect commentary(tab).ends_with("The hook turned with the work, and is now in from the rear.")
  for row in 7..=10 {
    tab.click("Pull row {row}")
    expect commentary(tab).starts_with("Row {row} is a purl on the wrong side")
  }

  click_each(tab, ["Onto the needle", "Check my repair"])
  expect tab.is_visible("Mended, without a stitch wasted")
}

test "a move that can't be made twice says why, and Undo takes back the one that was made" {
  tab = open_tab("/?pattern=stockinette&stitch=dropped&column=5&down=8")
  click_each(tab, ["Column 5", "Release a row", "Release a row"])
  expect commentary(tab) == "That’s the cast-on. The column can’t go any lower."
  click_each(tab, ["Pin the loop", "Pin the loop"])
  expect commentary(tab) == "The loop is already there."
  click_each(tab, ["Hook from the front", "Pull row 2", "Pull row 2"])
  expect commentary(tab) == "That row’s strand isn’t loose. It’s already a stitch in this column."
  tab.click("Undo")
  expect commentary(tab) == "You took back your last move."
  expect loose_rows(tab) == "2 3 4 5 6 7 8 9 10"
}

test "the garter lesson has the learner turn the work and put the hook in again, to purl" {
  tab = open_tab("/?lesson=5")
  click_each(tab, ["Column 4", "Hook from the rear"])
  expect commentary(tab).ends_with("Turn the work instead.")
  click_each(tab, ["Hook from the front", "Turn the work", "Pull row 6"])
  expect loose_rows(tab) == "6 7 8 9 10"
  expect commentary(tab).ends_with("Put the hook in again from the front.")
  expect tab.name_of(css(".toolbox [aria-pressed=true]")) == "Hook from the rear"
  click_each(tab, ["Hook from the front", "Pull row 6"])
  expect commentary(tab) == "Row 6 is a knit on the wrong side, and so a purl on the right side."
  for row in 7..=10 {
    click_each(tab, ["Turn the work", "Hook from the front", "Pull row {row}"])
  }

  click_each(tab, ["Onto the needle", "Check my repair"])
  expect tab.texts(css(".figures dd")) == ["90 of 90", "9 of 9", "0 (0 needed)"]
  expect tab.texts(css(".lesson.done")) == ["5"]
}
