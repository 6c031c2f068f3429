// The page's address says which exercise is open, so that each one can be linked to.
import router
import ./course/code
import ./course/lessons
import ./course/own { OwnKnitting }
import ./course/practice
import ./course/simple { Depth, SimpleRehearsal }
import ./rules/column { Flaw }
import ./rules/pattern { first_five }
import ./rules/stitch { StitchNumber }

const parameters: List<Text> = [
  "lesson", "mystery", "knitting", "pattern", "stitch", "column", "down",
]

pub live own_knitting = read_knitting() else read_simple()?.knitting()
live mystery_seed = number_called("mystery")
live linked_lesson = read_lesson()

// The address was meant to open an exercise, but none can be read from it.
pub live is_damaged = parameters.any(name => router.query(name) is not none)
  and @own_knitting is none
  and @mystery_seed is none
  and @linked_lesson is none

// A bare or damaged address opens the first lesson.
live lesson_number: lessons.Number = @linked_lesson else 1

pub live lesson: lessons.Number? = if @own_knitting is none and @mystery_seed is none {
  @lesson_number
} else {
  none
}

pub live exercise = if @own_knitting is some(described) {
  practice.rehearsal(described)
} else if @mystery_seed is some(seed) {
  practice.mystery(seed)
} else {
  lessons.numbered(@lesson_number)
}

// This is the same for every address that opens the same exercise, and differs for any other.
pub live exercise_name: Text = if @own_knitting is some(described) {
  simple.name_of(described)
} else if @mystery_seed is some(seed) {
  "mystery {seed}"
} else {
  "lesson {@lesson_number}"
}

fn read_lesson() -> lessons.Number? { lessons.Number.of(try number_called("lesson")) }

fn read_knitting() -> OwnKnitting? { code.read(try router.query("knitting")) }

fn read_simple() -> SimpleRehearsal? {
  SimpleRehearsal {
    pattern: try first_five.first_where(it => it.name == router.query("pattern")),
    flaw: try Flaw.from_name(try router.query("stitch")),
    column: try StitchNumber.of(try number_called("column")),
    rows_down: try Depth.of(try number_called("down")),
  }
}

fn number_called(name: Str) -> Int? { (try router.query(name)).to_int() }

pub fn of_lesson(number: Int) -> Href { "?lesson={number}" }

fn of_own(knitting: OwnKnitting) -> Href { "?knitting={code.write(knitting)}" }

pub fn open_own(knitting: OwnKnitting) { router.push(of_own(knitting)) }

// A rehearsal's link leaves out any other parameter, with which it might open when it's cut short.
pub fn to_share() -> Text {
  knitting = @own_knitting else return router.url
  "{router.url.cut('?').0}{of_own(knitting)}"
}

pub fn open_mystery() { router.push("?mystery={Random.below(1_000_000)}") }
