// The page's address says which exercise is open, so that each one can be linked to.
import router
import ./course/choice { Choice }
import ./course/code
import ./course/first_links { Depth, FirstLink }
import ./course/lessons
import ./course/own { OwnKnitting }
import ./rules/column { Flaw }
import ./rules/pattern { first_five }
import ./rules/stitch { StitchNumber }

const parameters: List<Text> = [
  "lesson", "mystery", "knitting", "pattern", "stitch", "column", "down",
]

live linked = read_choice()

// The address was meant to open an exercise, but none can be read from it.
pub live is_damaged = @linked is none and parameters.any(name => router.query(name) is not none)

// A bare or damaged address opens the first lesson.
live open: Choice = @linked else :lesson(1)

pub live exercise = @open.exercise()
pub live exercise_name = @open.saved_name()
pub live lesson: lessons.Number? = if @open is :lesson(number) { number } else { none }
pub live own_knitting: OwnKnitting? = if @open is :rehearsal(knitting) { knitting } else { none }

// If an address has several exercises, the first of these that can be read wins.
fn read_choice() -> Choice? {
  if read_code() is some(knitting) { return :rehearsal(knitting) }
  if read_first_link() is some(link) { return :rehearsal(link.knitting()) }
  if number_called("mystery") is some(seed) { return :mystery(seed) }
  if read_lesson() is some(number) { return :lesson(number) }
  none
}

fn read_lesson() -> lessons.Number? { lessons.Number.of(try number_called("lesson")) }

fn read_code() -> OwnKnitting? { code.read(try router.query("knitting")) }

fn read_first_link() -> FirstLink? {
  FirstLink {
    pattern: try first_five.first_where(it => it.name == router.query("pattern")),
    flaw: try Flaw.from_name(try router.query("stitch")),
    column: try StitchNumber.of(try number_called("column")),
    rows_down: try Depth.of(try number_called("down")),
  }
}

fn number_called(name: Str) -> Int? { (try router.query(name)).to_int() }

pub fn of_lesson(number: Int) -> Href { "?lesson={number}" }

fn of_own(knitting: OwnKnitting) -> Href { "?knitting={code.write(knitting)}" }

pub fn open_own(knitting: OwnKnitting) { router.push(of_own(knitting)) }

// A rehearsal's link leaves out any other parameter, with which it might open when it's cut short.
pub fn to_share() -> Text {
  knitting = @own_knitting else return router.url
  "{router.url.cut('?').0}{of_own(knitting)}"
}

pub fn open_mystery() { router.push("?mystery={Random.below(1_000_000)}") }
