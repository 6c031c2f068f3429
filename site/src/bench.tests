// Works the page and a plain Swatch side by side, and reads the whole swatch back from the page.
import random
import test_tabs { BrowserTab, css, open_tab, wait }
import ./course/practice
import ./picture/plies
import ./picture/yarn
import ./rules/helpers { careless_repair, make_unless_refused }
import ./rules/stitch { column_count, row_count }
import ./rules/unraveling
import ./rules/swatch { Swatch }
import ./rules/verdict
import ./page_helpers { charted, click_each, loose_rows, ringed_rows }
import ./words/findings
import ./visits { OnlyVisit, Visits }

with test_tabs, Visits = OnlyVisit {}

test "after careless work, turns and Undo, the page shows just what the rules say" {
  set_time_limit(120s)
  seed = each(0..6)
  tab = open_tab("/?mystery={seed}")
  var model = Swatch(practice.mystery(seed).setup), rng = random.new(seed)

  // Each column is reworked by two of the six runs, one of which starts by turning the work.
  if seed >= 3 { make_in_both(tab, edit model, :turn, 0) }
  for at in seed % 3..column_count by 3 {
    tab.click("Column {at + 1}")
    for move in careless_repair(model, at, edit rng) { make_in_both(tab, edit model, move, at) }
    click_each(tab, ["Turn the work", "Turn the work", "Undo", "Undo"])
    expect_read_out(tab, model, at)
    expect_yarn(tab, model, at)
  }

  tab.click("Check my repair")
  expect_figures_and_findings(tab, model)
  expect_charts(tab, model)
  expect_rings(tab, model)
}

test "Undo passes over refused moves, choices of column and the debrief, back to the start" {
  tab = open_tab("/?lesson=6")
  tab.click("Column 8")
  start = tab.screen()
  click_each(tab, ["Column 3", "Hook from the front", "Pull row 6", "Pull row 6", "Column 8"])
  click_each(tab, ["Check my repair", "Keep working", "Release a row"])
  for rows in ["7 8 9 10", "8 9 10", "8 9 10"] {
    tab.click("Undo")
    expect loose_rows(tab) == rows
  }

  tab.click("Column 8")
  expect tab.is_disabled("Undo") and tab.screen() == start
  tab.click("Check my repair")
  expect tab.texts(css(".figures dd"))[2] == "0 (0 needed)"
}

// The button is pressed even if the move would be refused.
fn make_in_both(tab: BrowserTab, edit model: Swatch, move: Move, at: ColumnIndex) {
  tab.click(match move {
    :hook(side) => "Hook from the {side.name}"
    :release => "Release a row"
    :pull(strand) => "Pull row {strand + 1}"
    :twist => "Twist"
    :pin => "Pin the loop"
    :needle => "Onto the needle"
    :turn => "Turn the work"
  })

  make_unless_refused(edit model, move, at)
}

fn expect_read_out(tab: BrowserTab, model: Swatch, at: ColumnIndex) {
  var rows: List<Text> = List.filled(row_count, "loose strand")
  for made in model.columns[at].stitches {
    rows[made.strand] =
      "{if made.is_twisted { "twisted " } else { "" }}{made.seen_from(model.facing).name}"
  }

  for row in verdict.rows_with(model, at, :skipped) { rows[row] = "skipped strand" }
  for row in verdict.rows_with(model, at, :out_of_order) { rows[row] = "out of order" }
  expect tab.texts(css(".found")) == rows.reversed()
}

fn expect_figures_and_findings(tab: BrowserTab, model: Swatch) {
  needed = unraveling.of_each_column(model).sum(it => it.needed)
  expect tab.texts(css(".figures dd")) == [
    "{verdict.matching_count(model)} of 90",
    "{model.columns.count(it => it.hold is :needle | :pin)} of 9",
    "{model.columns.sum(it => it.unraveled)} ({needed} needed)",
  ]
  expect tab.texts(css(".findings b")) == findings.of(model).map(it => it.title)
}

fn expect_charts(tab: BrowserTab, model: Swatch) {
  for at, column in model.columns {
    for row, square in charted(tab, ".pattern-chart", at + 1) {
      expect square == if model.pattern.column(at)[row].kind == :purl { "dot" } else { "" }
    }

    for row, square in charted(tab, ".repair-chart", at + 1) {
      is_purl = column.stitches.any(it => it.strand == row and it.kind == :purl)
      expect square == match verdict.fault_at(model, at, row) {
        none => if is_purl { "dot" } else { "" }
        some(:reversed) => if is_purl { "dark dot" } else { "dark" }
        some(:unworked | :skipped) => "dark bar"
        some(:twisted) => "dark cross"
        some(:out_of_order) => "dark arrows"
      }
    }
  }
}

fn expect_rings(tab: BrowserTab, model: Swatch) {
  for at, column in model.columns {
    x = if model.facing == :right { 616 - 64 * at } else { 104 + 64 * at }
    faulty = stitch.rows_where(row => verdict.fault_at(model, at, row) is not none)
    expect ringed_rows(tab, x) == faulty.map(row => row + 1)
    expect tab.is_visible(css(".loose-ring[cx='{x}']")) == (column.hold is :hook | :nothing)
  }
}

// Once the yarn has stopped moving, every layer of the column is on the page, in its row's color.
fn expect_yarn(tab: BrowserTab, model: Swatch, at: ColumnIndex) {
  wait(1s)
  for span in yarn.lay_out(model).filter(it => it.column == at) {
    for layer in 0..plies.layer_count {
      body = css(".stage .depth-{layer} .dye-{span.row + 1}.column-{span.column + 1} .body")
      drawn = if tab.count(body) == 0 { "" } else { tab.attribute(body, "d") else "" }
      expect drawn == plies.in_layer(span.points, layer).plies
    }
  }
}
