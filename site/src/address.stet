// The page's address says which exercise is open, so that each one can be linked to.
import router
import ./course/lessons
import ./course/practice { ColumnNumber, OwnMistake, RowsDown }
import ./rules/column { Flaw }
import ./rules/pattern { first_five }

const parameters: List<Text> = ["lesson", "mystery", "pattern", "stitch", "column", "down"]

pub live own_mistake = read_own_mistake()
live mystery_seed = number_called("mystery")
live linked_lesson = read_lesson()

// The address was meant to open an exercise, but none can be read from it.
pub live is_damaged = parameters.any(name => router.query(name) is not none)
  and @own_mistake is none
  and @mystery_seed is none
  and @linked_lesson is none

// A bare or damaged address opens the first lesson.
live lesson_number: lessons.Number = @linked_lesson else 1

pub live lesson: lessons.Number? = if @own_mistake is none and @mystery_seed is none {
  @lesson_number
} else {
  none
}

pub live exercise = if @own_mistake is some(described) {
  practice.own(described)
} else if @mystery_seed is some(seed) {
  practice.mystery(seed)
} else {
  lessons.numbered(@lesson_number)
}

// This is the same for every address that opens the same exercise, and differs for any other.
pub live exercise_name: Text = if @own_mistake is some(it) {
  "{it.pattern.name} {it.flaw.name} {it.column} {it.rows_down}"
} else if @mystery_seed is some(seed) {
  "mystery {seed}"
} else {
  "lesson {@lesson_number}"
}

fn read_lesson() -> lessons.Number? { lessons.Number.of(try number_called("lesson")) }

fn read_own_mistake() -> OwnMistake? {
  OwnMistake {
    pattern: try first_five.first_where(it => it.name == router.query("pattern")),
    flaw: try Flaw.from_name(try router.query("stitch")),
    column: try ColumnNumber.of(try number_called("column")),
    rows_down: try RowsDown.of(try number_called("down")),
  }
}

fn number_called(name: Str) -> Int? { (try router.query(name)).to_int() }

pub fn of_lesson(number: Int) -> Href { "?lesson={number}" }

pub fn open_own(it: OwnMistake) {
  router.push(
    "?pattern={it.pattern.name}&stitch={it.flaw.name}&column={it.column}&down={it.rows_down}"
  )
}

pub fn open_mystery() { router.push("?mystery={Random.below(1_000_000)}") }
