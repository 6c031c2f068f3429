// Mistakes in the row on the needle, from the form to the debrief.
import test_tabs { BrowserTab, css, wait }
import ./picture/plies
import ./page_helpers {
  DebriefText, check_repair, click_each, enter_mistakes, loose_rows, open_form, rehearse, tidy,
}
import ./visits { OnlyVisit, Visits }

with test_tabs, Visits = OnlyVisit {}

// What row 10 of the chosen column reads, and what it should be.
fn top_row(tab: BrowserTab) -> (Text, Text) {
  (tab.texts(css(".found"))[0], tab.texts(css("li .wanted"))[0])
}

fn one_wasted(column: Int, reason: Text) -> DebriefText {
  DebriefText {
    summary: ["Mended, the long way round", "90 of 90", "9 of 9", "1 (0 needed)"],
    findings: [("Unnecessary unraveling in column {column}", reason)],
  }
}

// The yarn of row 10 of a column, in each layer of a picture.
fn top_yarn(tab: BrowserTab, picture: Str, column: Int) -> List<Text?> {
  List.filled_by(plies.layer_count, layer => {
    yarn = css("{picture} .depth-{layer} .dye-10.column-{column} .body")
    if tab.count(yarn) > 0 { tab.attribute(yarn, "d") } else { none }
  })
}

test "the preview shows each kind of mistake in row 10, as the rehearsal then does" {
  set_time_limit(120s)
  tab = open_form()
  tab.type("Facing me", each("The right side", "The wrong side"))
  var previewed = List<List<Text?>>()
  for (flaw, down) in [("twisted", 3), ("twisted", 0), ("reversed", 0), ("dropped", 0)] {
    enter_mistakes(tab, [(5, flaw, down)])
    yarn = top_yarn(tab, ".preview", 5)
    expect not previewed.has(yarn)
    previewed.push(yarn)
  }

  tab.click("Rehearse it")
  wait(1s)
  expect top_yarn(tab, ".stage", 5) == previewed.last()
}

test "a reversed stitch on the needle has to come out" {
  set_time_limit(120s)
  tab = rehearse("Stockinette", "right", [(4, "reversed", 0)])
  expect tab.has_text(css(".brief"), "Stockinette, with a reversed stitch on the needle.")
  tab.click("Column 4")
  expect top_row(tab) == ("purl", "knit")
  said = check_repair(tab)
  expect said.summary == ["Not mended yet", "89 of 90", "9 of 9", "0 (1 needed)"]
  expect said.titles() == ["Reversed stitch in column 4, row 10"]
  click_each(tab, ["Keep working", "Release a row", "Hook from the front", "Pull row 10"])
  tab.click("Onto the needle")
  expect check_repair(tab) == tidy(1)
}

test "a twisted stitch on the needle is turned on the hook, and taking it out is waste" {
  set_time_limit(120s)
  tab = rehearse("1×1 rib", "right", [(6, "twisted", 0)])
  tab.click("Column 6")
  expect top_row(tab) == ("twisted purl", "purl")
  click_each(tab, ["Hook from the rear", "Twist", "Onto the needle"])
  expect check_repair(tab) == tidy(0)
  click_each(tab, ["Start over", "Column 6", "Release a row", "Hook from the rear", "Pull row 10"])
  tab.click("Onto the needle")
  expect check_repair(tab) == one_wasted(6, "It went 1 row lower than it had to.")
}

test "a loop that's just off the needle has no ladder, and runs if the work is turned" {
  set_time_limit(120s)
  tab = rehearse("Stockinette", "right", [(5, "dropped", 0)])
  expect tab.has_text(css(".brief"), "Stockinette, with a dropped stitch just off the needle.")
  tab.click("Column 5")
  expect loose_rows(tab) == ""
  said = check_repair(tab)
  expect said.summary == ["Not mended yet", "90 of 90", "8 of 9", "0 (0 needed)"]
  expect said.titles() == ["Unsecured loop in column 5"]
  click_each(tab, ["Keep working", "Onto the needle"])
  expect check_repair(tab) == tidy(0)
  click_each(tab, ["Start over", "Turn the work", "Column 5"])
  expect loose_rows(tab) == "10" and top_row(tab).0 == "loose strand"
  click_each(tab, ["Hook from the rear", "Pull row 10", "Onto the needle"])
  expect check_repair(tab)
    == one_wasted(5, "It went 1 row lower than it had to. It ran 1 row for want of a pin.")
}

test "on the wrong side, the coach mends a stitch on the needle along with a ladder" {
  set_time_limit(120s)
  tab = rehearse("Garter stitch", "wrong", [(3, "reversed", 0), (6, "dropped", 2)])
  tab.click("Column 7")
  expect top_row(tab) == ("purl", "knit")
  said = check_repair(tab)
  expect said.summary == ["Not mended yet", "87 of 90", "8 of 9", "0 (1 needed)"]
  expect said.titles() == [
    "Unsecured loop in column 4",
    "Loose strands in column 4, rows 9 and 10",
    "Reversed stitch in column 7, row 10",
  ]
  click_each(tab, ["Keep working", "Coach"])
  while tab.count(css(".advised")) > 0 { tab.click(css(".advised")) }
  expect check_repair(tab) == tidy(1)
}
