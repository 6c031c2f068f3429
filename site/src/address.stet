// The page's address says which exercise is open, so that each one can be linked to.
import router
import ./course/lessons

pub live lesson: lessons.Number = lessons.Number.of(number_called("lesson") else 1) else 1
pub live exercise = lessons.numbered(@lesson)

fn number_called(name: Str) -> Int? { (try router.query(name)).to_int() }

pub fn of_lesson(number: Int) -> Href { "?lesson={number}" }
