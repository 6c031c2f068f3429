// What the page tests share. They number rows and columns as the page does, from 1.
import test_tabs { BrowserTab, css, in_row, open_tab, wait }

pub fn click_each(tab: BrowserTab, labels: [Str]) {
  for label in labels { tab.click(label) }
}

pub fn release(tab: BrowserTab, rows: Int) {
  for _ in 0..rows { tab.click("Release a row") }
}

pub fn pull(tab: BrowserTab, rows: [Int]) {
  for row in rows { tab.click("Pull row {row}") }
}

// Opens a garter swatch, and leaves every kind of fault in one column, with its loop on the hook.
// Row 2 is twisted, 3 and 4 are swapped, 5 is skipped, 7 and 8 are reversed, and 10 is still loose.
pub fn open_with_every_fault(column: Int) -> BrowserTab {
  tab = open_tab("/?pattern=garter&stitch=dropped&column={column}&down=8")
  click_each(tab, ["Column {column}", "Hook from the rear", "Twist", "Pull row 4"])
  click_each(tab, ["Hook from the front", "Pull row 3", "Hook from the rear"])
  click_each(tab, ["Pull row 6", "Pull row 7", "Hook from the front", "Pull row 8", "Pull row 9"])
  tab
}

pub fn commentary(tab: BrowserTab) -> Text { tab.texts(css(".commentary")).join("") }

pub fn loose_rows(tab: BrowserTab) -> Text { tab.texts(css(".row-chip.loose")).join(" ") }

// What the debrief says. Its summary is the headline and then the three figures, and each finding
// is a title and a sentence.
pub data DebriefText { summary: List<Text>, findings: List<(Text, Text)> }

pub fn DebriefText.titles(self) -> List<Text> { @findings.map(it => it.0) }

// Presses "Check my repair", and leaves the debrief open.
pub fn check_repair(tab: BrowserTab) -> DebriefText {
  tab.click("Check my repair")
  (titles, sentences) = (tab.texts(css(".findings b")), tab.texts(css(".findings span")))
  expect titles.size == sentences.size
  DebriefText {
    summary: tab.texts(css(".debrief h3, .figures dd")),
    findings: List.filled_by(titles.size, at => (titles[at], sentences[at])),
  }
}

// The debrief of a repair that passes with no waste, and with every loop on the needle.
pub fn tidy(undone: Int) -> DebriefText {
  DebriefText {
    summary: [
      "Mended, without a stitch wasted",
      "90 of 90",
      "9 of 9",
      "{undone} ({undone} needed)",
    ],
    findings: [],
  }
}

// Reads the purl bumps off the drawing itself, for a column whose middle is at `x`. A bump is the
// yarn of the row below, crossing that middle at the front of the fabric.
pub fn drawn_bumps(tab: BrowserTab, column: Int, x: F64) -> List<Int> {
  wait(1s)
  List.filled_by(9, i => i + 2).filter(row => {
    yarn = css(".stage .depth-6 .dye-{row - 1}.column-{column} .shadow")
    tab.count(yarn) == 1 and crosses(tab.attribute(yarn, "d") else "", x)
  })
}

fn crosses(path: Str, x: F64) -> Bool {
  path.replace("M", "L")
    .split('L')
    .any(pair => pair.cut(' ').0.to_float() is some(at) and (at - x).abs() < 3.0)
}

const marks: List<(Text, Text)> = [
  (".faulty", "dark"),
  (" .purl", "dot"),
  (" .symbol[d='M-5 0H5']", "bar"),
  (" .symbol[d='M-4 -4L4 4M4 -4L-4 4']", "cross"),
  (" .symbol[d='M0 -6V6M-3 -3L0 -6L3 -3M-3 3L0 6L3 3']", "arrows"),
]

// Reads one column of a chart from the bottom up, finding each square by where it's drawn.
pub fn charted(tab: BrowserTab, chart: Str, column: Int) -> List<Text> {
  List.filled_by(10, row => {
    square = "{chart} [transform='translate({171 - 18 * column} {171 - 18 * row})']"
    marks.filter(mark => tab.is_visible(css(square + mark.0))).map(mark => mark.1).join(" ")
  })
}

// The rows of a column whose middle is at `x` that the debrief has ringed on the swatch.
pub fn ringed_rows(tab: BrowserTab, x: Int) -> List<Int> {
  List
    .filled_by(10, i => i + 1)
    .filter(row => tab.is_visible(css(".fault-mark[cx='{x}'][cy='{557 - 46 * row}']")))
}

// A mistake as the form asks for it: its stitch from the right, its kind, and how many rows down.
pub type Entry = (Int, Text, Int)

// Puts these in place of the one mistake that the form begins with.
pub fn enter_mistakes(tab: BrowserTab, entries: [Entry]) {
  for place, (stitch, flaw, down) in entries {
    if place > 0 { tab.click("Add a mistake") }
    group = "Mistake {place + 1}"
    tab.type(in_row(group, "The stitch is"), flaw)
    tab.type(in_row(group, "Rows below the needle"), "{down}")
    tab.type(in_row(group, "Stitches from the right"), "{stitch}")
  }
}

pub fn entered_mistakes(tab: BrowserTab) -> List<Entry> {
  List.filled_by(tab.count(css(".mistake")), place => {
    group = "Mistake {place + 1}"
    stitch = tab.value(in_row(group, "Stitches from the right")).to_int() else panic("a number")
    down = tab.value(in_row(group, "Rows below the needle")).to_int() else panic("a number")
    (stitch, tab.value(in_row(group, "The stitch is")), down)
  })
}

// How many squares of the form's chart are purls.
pub fn purl_count(tab: BrowserTab) -> Int { tab.count(css(".chart-editor [aria-pressed=true]")) }

pub fn open_form(address: Str = "/") -> BrowserTab {
  tab = open_tab(address)
  tab.click("Your own mistake")
  tab
}

pub const three_mistakes: List<Entry> = [(8, "dropped", 2), (6, "twisted", 4), (2, "dropped", 3)]

// Fills in the open form with a chart that has no name, held with the wrong side facing, and
// begins.
pub fn rehearse_own_chart(tab: BrowserTab, entries: [Entry]) {
  click_each(tab, ["Swap row 7", "Swap row 8", "Purl in column 4, row 10"])
  tab.type("Facing me", "The wrong side")
  enter_mistakes(tab, entries)
  tab.click("Rehearse it")
}

// Describes knitting in a fresh form, and begins. `side` is "right" or "wrong".
pub fn rehearse(pattern: Str, side: Str, entries: [Entry]) -> BrowserTab {
  tab = open_form()
  tab.type("Pattern", pattern)
  tab.type("Facing me", "The {side} side")
  enter_mistakes(tab, entries)
  tab.click("Rehearse it")
  tab
}
