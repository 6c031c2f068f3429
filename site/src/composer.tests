import test_tabs { BrowserTab, css, open_tab, role, wait }
import ./rules/column { Flaw }
import ./page_helpers {
  check_repair, click_each, enter_mistakes, entered_mistakes, loose_rows, open_form, purl_count,
  rehearse_own_chart, three_mistakes,
}
import ./visits { OnlyVisit, Visits }

with test_tabs, Visits = OnlyVisit {}

const garter_link = "/?pattern=garter&stitch=dropped&column=1&down=1"

test "a described mistake is set up, and its link opens the same swatch for someone else" {
  set_time_limit(120s)
  tab = open_tab("/")
  tab.click("Your own mistake")
  tab.type("Pattern", "Seed stitch")
  tab.type("The stitch is", "twisted")
  tab.type("Rows below the needle", "8")
  tab.type("Stitches from the right", "9")
  click_each(tab, ["Rehearse it", "Copy a link to this"])
  link = "/?knitting=0al0la0al0la0al0la0al0la0al9"
  expect tab.copied() is some(copied) and copied.starts_with("http") and copied.ends_with(link)

  friend = open_tab(link, browser: "friend")
  expect check_repair(friend).titles() == ["Twisted stitch in column 9, row 2"]
  expect friend.count(css(".pattern-chart .purl")) == 45
}

test "canceling the form keeps the repair, and sending it unchanged starts afresh" {
  set_time_limit(120s)
  tab = open_tab(garter_link)
  click_each(tab, ["Column 1", "Release a row", "Your own mistake"])
  tab.type("The stitch is", "reversed")
  tab.press_in("Cancel", "d")
  tab.click("Cancel")
  expect loose_rows(tab) == "9 10"
  click_each(tab, ["Your own mistake", "Rehearse it", "Column 1"])
  expect loose_rows(tab) == "10"
}

test "passing a rehearsal ticks no lesson, and leads on to a mystery" {
  tab = open_tab(garter_link)
  click_each(tab, ["Column 1", "Hook from the rear", "Pull row 10", "Onto the needle"])
  click_each(tab, ["Check my repair", "Surprise me"])
  expect tab.is_visible("A mystery swatch")
  expect tab.count(css(".lesson:is(.done, [aria-current])")) == 0
}

const edge_warning =
  "A real edge comes undone in loops of two rows, and is mended differently. Here "
    + "it ladders like any other column, so this repair won’t carry over."

test "a rehearsal at either edge warns that a real edge is different" {
  (column, is_edge) = each((1, true), (9, true), (2, false), (8, false))
  tab = open_tab("/?pattern=stockinette&stitch=dropped&column={column}&down=4")
  expect tab.is_visible(edge_warning) == is_edge
  tab.click("Column {column}")
  expect loose_rows(tab) == "7 8 9 10"
}

test "for any kind of mistake, the form and then the rehearsal warn in just the edge columns" {
  set_time_limit(120s)
  tab = open_tab("/")
  tab.click("Your own mistake")
  tab.type("The stitch is", each(Flaw.all).name)
  for column in 1..=9 {
    tab.type("Stitches from the right", "{column}")
    expect tab.has_text(css(".composer"), edge_warning) == (column is 1 | 9)
  }

  // The warning is still there in the debrief, which has the tip about real yarn.
  click_each(tab, ["Rehearse it", "Check my repair"])
  expect tab.is_visible(edge_warning) and not tab.has_text(css(".brief"), "on the real thing")
  tab.click("Your own mistake")
  tab.type("Stitches from the right", "8")
  expect not tab.has_text(css(".composer"), edge_warning)
  tab.click("Rehearse it")
  expect not tab.is_visible(edge_warning) and tab.has_text(css(".brief"), "on the real thing")
}

test "on the wrong side, stitches count from my right, and changing the side keeps their columns" {
  set_time_limit(120s)
  tab = open_form()
  tab.type("Pattern", "Garter stitch")
  tab.type("Facing me", "The wrong side")
  enter_mistakes(tab, [(3, "reversed", 3)])
  click_each(tab, ["Rehearse it", "Column 7"])
  expect tab.texts(css(".facing b")) == ["the wrong side"]
  expect tab.texts(css("li .wanted"))[3] == "purl" and tab.texts(css(".found"))[3] == "knit"

  // The form has the side that was described, even though the work has been turned since.
  click_each(tab, ["Turn the work", "Your own mistake"])
  expect tab.value("Facing me") == "wrong" and entered_mistakes(tab) == [(3, "reversed", 3)]
  tab.type("Facing me", "The right side")
  expect tab.value("Pattern") == "garter" and entered_mistakes(tab) == [(7, "reversed", 3)]
  tab.click("Rehearse it")
  expect check_repair(tab).titles() == ["Reversed stitch in column 7, row 7"]
  expect tab.texts(css(".facing b")) == ["the right side"]
  expect tab.count(css(".pattern-chart .purl")) == 45
}

test "the preview is the swatch that the rehearsal begins with" {
  set_time_limit(120s)
  tab = open_form()
  tab.type("Facing me", "The wrong side")
  enter_mistakes(tab, [(3, "dropped", 4)])
  loop_yarn = ".depth-3 .dye-6.column-7 .body"
  previewed = tab.attribute(css(".preview {loop_yarn}"), "d")
  tab.click("Rehearse it")
  wait(1s)
  expect previewed is not none and tab.attribute(css(".stage {loop_yarn}"), "d") == previewed
}

test "my own chart, side and mistakes are rehearsed, and their link opens them for someone else" {
  set_time_limit(120s)
  tab = open_form()
  rehearse_own_chart(tab, three_mistakes)
  tab.click("Copy a link to this")
  link = "/?{(tab.copied() else "").cut('?').1 else ""}"
  friend = open_tab(link, browser: "friend")
  either = each(tab, friend)
  said = check_repair(either)
  expect either.texts(css(".facing b")) == ["the wrong side"] and said.summary[1] == "84 of 90"
  expect said.titles() == [
    "Unsecured loop in column 2",
    "Unsecured loop in column 8",
    "Loose strands in column 2, rows 9 and 10",
    "Twisted stitch in column 4, row 6",
    "Loose strands in column 8, rows 8 to 10",
  ]
  expect friend.count(css(".pattern-chart .purl")) == 19
  expect friend.count(css(".pattern-chart :is(.dye-7, .dye-8, .dye-10.column-4) .purl")) == 19
  friend.click("Your own mistake")
  expect entered_mistakes(friend) == three_mistakes.reversed()
}

// The window's corner is outside every dialog.
fn press_outside(tab: BrowserTab) {
  box = tab.bounding_box(css("dialog"))
  tab.point_at(css("dialog"), 2.0 - box.x, 2.0 - box.y)
  tab.pointer_down()
  tab.pointer_up()
}

test "a press outside leaves the form as it is, and Cancel or Escape still throws it away" {
  set_time_limit(120s)
  tab = open_form()
  click_each(tab, ["Swap row 3", "Swap column 2", "Add a mistake"])
  press_outside(tab)
  expect tab.is_visible(role(:dialog, "Set up a swatch"))
  expect tab.has_text(css(".pattern-choice"), "Your chart") and purl_count(tab) == 17
  expect entered_mistakes(tab) == [(5, "dropped", 3), (1, "dropped", 3)]
  if each(true, false) { tab.click("Cancel") } else { tab.press("escape") }
  expect tab.count(css(".composer")) == 0 and tab.is_focused("Your own mistake")
  tab.click("Your own mistake")
  expect tab.value("Pattern") == "stockinette" and entered_mistakes(tab) == [(5, "dropped", 3)]
}

test "a press outside the guide or the steps closes it" {
  set_time_limit(120s)
  tab = open_tab(garter_link)
  tab.click(each("Guide", "Steps for my needles"))
  press_outside(tab)
  expect tab.count(css("dialog")) == 0
}

test "after a press outside the form, keys still don't reach the repair behind it" {
  set_time_limit(120s)
  tab = open_tab(garter_link)
  click_each(tab, ["Column 1", "Your own mistake"])
  press_outside(tab)
  tab.press("d")
  tab.click("Cancel")
  expect loose_rows(tab) == "10"
  tab.press("d")
  expect loose_rows(tab) == "9 10"
}
