import test_tabs { css, in_row }
import ./page_helpers { enter_mistakes, entered_mistakes, open_form }
import ./visits { OnlyVisit, Visits }

with test_tabs, Visits = OnlyVisit {}

test "two mistakes in a column are pointed out, and the rehearsal won't begin until one moves" {
  set_time_limit(120s)
  tab = open_form()
  enter_mistakes(tab, [(5, "dropped", 3), (5, "twisted", 2)])
  expect tab.has_text(
    css(".composer [role=alert]"),
    "Mistakes 1 and 2 share a column, at stitch 5.",
  )
  expect tab.is_disabled("Rehearse it")
  tab.fire_event(css(".composer form"), "submit")
  expect tab.address() == "/" and tab.is_visible(css(".composer"))
  tab.type(in_row("Mistake 2", "Stitches from the right"), "6")
  expect tab.count(css(".composer [role=alert]")) == 0
  tab.click("Rehearse it")
  expect tab.has_text(css(".brief"), "Stockinette, with 2 mistakes.")
}

test "any mistake can be removed, but not the last one left" {
  set_time_limit(120s)
  tab = open_form()
  enter_mistakes(tab, [(2, "dropped", 1), (7, "twisted", 2), (4, "reversed", 8)])
  tab.click("Remove mistake 2")
  expect entered_mistakes(tab) == [(2, "dropped", 1), (4, "reversed", 8)]
  tab.click("Remove mistake 1")
  expect entered_mistakes(tab) == [(4, "reversed", 8)] and tab.is_focused("Add a mistake")
  expect tab.is_disabled("Remove mistake 1")
}

test "a new mistake takes the first free stitch from my right, until all nine are taken" {
  set_time_limit(120s)
  tab = open_form()
  tab.type("Facing me", "The wrong side")
  for _ in 0..8 { tab.click("Add a mistake") }
  expect entered_mistakes(tab).map(it => it.0) == [5, 1, 2, 3, 4, 6, 7, 8, 9]
  expect tab.is_disabled("Add a mistake") and tab.is_focused(in_row("Mistake 9", "The stitch is"))
}

test "a mistake at an edge brings the warning, even if it isn't the first" {
  set_time_limit(120s)
  (stitch, is_edge) = each((9, true), (8, false))
  tab = open_form()
  enter_mistakes(tab, [(4, "dropped", 3), (stitch, "twisted", 2)])
  expect tab.has_text(css(".composer"), "A real edge") == is_edge
  tab.click("Rehearse it")
  expect tab.has_text(css(".brief"), "A real edge") == is_edge
}

test "a mistake begins 3 rows down, and can be set from 0 to 8" {
  set_time_limit(120s)
  tab = open_form()
  slider = "Rows below the needle"
  expect tab.value(slider) == "3"
  expect tab.attribute(slider, "min") == "0" and tab.attribute(slider, "max") == "8"
  for down in [0, 8] {
    tab.type(slider, "{down}")
    expect tab.has_text(css(".mistake"), "Rows below the needle: {down}")
  }
}

test "a mistake on the needle can't share a column either, and brings the warning at an edge" {
  set_time_limit(120s)
  tab = open_form()
  enter_mistakes(tab, [(5, "twisted", 0), (5, "dropped", 4)])
  expect tab.has_text(css(".composer"), "Mistakes 1 and 2 share a column, at stitch 5.")
  expect tab.is_disabled("Rehearse it")
  tab.type(in_row("Mistake 1", "Stitches from the right"), "9")
  expect tab.has_text(css(".composer"), "A real edge")
  tab.click("Rehearse it")
  expect tab.has_text(css(".brief"), "Stockinette, with 2 mistakes.")
  tab.click("Your own mistake")
  expect entered_mistakes(tab) == [(5, "dropped", 4), (9, "twisted", 0)]
}

test "the notice of a shared column follows the side that's facing, and the mistakes that are left" {
  set_time_limit(120s)
  notice = css(".composer [role=alert]")
  tab = open_form()
  enter_mistakes(tab, List.filled(3, (3, "dropped", 3)))
  expect tab.has_text(notice, "Mistakes 1 to 3 share a column, at stitch 3.")
  tab.type("Facing me", "The wrong side")
  expect tab.has_text(notice, "Mistakes 1 to 3 share a column, at stitch 7.")
  tab.click("Remove mistake 2")
  expect tab.has_text(notice, "Mistakes 1 and 2 share a column, at stitch 7.")
  expect tab.is_disabled("Rehearse it")
}
