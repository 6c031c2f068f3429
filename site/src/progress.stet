// Which lessons the learner has passed. The browser keeps this between visits.
import json { Json }
import storage

data Progress { passed: List<Int> = [] }
Progress is Json

live saved = storage.slot("knitting-rescue", Progress {})

pub fn has_passed(lesson: Int) -> Bool { @saved.value.passed.has(lesson) }

pub fn record_pass(lesson: Int) {
  @saved.change(it => if not it.passed.has(lesson) { it.passed.push(lesson) })
}
