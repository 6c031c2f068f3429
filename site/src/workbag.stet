// The repairs that have been begun in this tab. They outlast a reload, and go when it's closed.
import json { Json }
import storage
import ./course/attempt { Step }

// Each exercise's steps are under its name.
data Workbag { repairs: Map<Text, List<Step>> = Map() }
Workbag is Json

// Steps are replayed by today's rules. So raise this number whenever a move's effect changes, or a
// repair that was saved earlier will come back as a different swatch.
const storage_key = "knitting-rescue-repairs-2"

// A browser that won't store this would otherwise complain at every move.
live saved = storage.slot(storage_key, Workbag {}, area: :session, shows_notice: false)

pub fn steps_of(exercise: Str) -> List<Step> { @saved.value.repairs.get(exercise) else [] }

pub fn keep(exercise: Str, steps: [Step]) { @saved.change(it => it.repairs[exercise] = steps) }
