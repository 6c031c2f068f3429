// What the page tests share. They number rows and columns as the page does, from 1.
import test_tabs { BrowserTab, css, wait }

pub fn click_each(tab: BrowserTab, labels: [Str]) {
  for label in labels { tab.click(label) }
}

pub fn release(tab: BrowserTab, rows: Int) {
  for _ in 0..rows { tab.click("Release a row") }
}

pub fn pull(tab: BrowserTab, rows: [Int]) {
  for row in rows { tab.click("Pull row {row}") }
}

pub fn commentary(tab: BrowserTab) -> Text { tab.texts(css(".commentary")).join("") }

pub fn loose_rows(tab: BrowserTab) -> Text { tab.texts(css(".row-chip.loose")).join(" ") }

// Reads the purl bumps off the drawing itself, for a column whose middle is at `x`. A bump is the
// yarn of the row below, crossing that middle at the front of the fabric.
pub fn drawn_bumps(tab: BrowserTab, column: Int, x: F64) -> List<Int> {
  wait(1s)
  List.filled_by(9, i => i + 2).filter(row => {
    yarn = css(".stage .depth-6 .dye-{row - 1}.column-{column} .shadow")
    tab.count(yarn) == 1 and crosses(tab.attribute(yarn, "d") else "", x)
  })
}

fn crosses(path: Str, x: F64) -> Bool {
  path.replace("M", "L")
    .split('L')
    .any(pair => pair.cut(' ').0.to_float() is some(at) and (at - x).abs() < 3.0)
}
