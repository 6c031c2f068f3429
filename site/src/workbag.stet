// The repairs that have been begun in this tab. They outlast a reload, and go when it's closed.
// This doesn't use a storage.slot, since the prover can't see where a slot writes.
import json { Json }
import ./course/attempt { Step }

data Repair { steps: List<Step> }
Repair is Json { is_saved = true }

// The steps that the browser wouldn't store, by exercise. They last until a reload.
var unstored = Map<Text, List<Step>>()

// Steps are replayed by today's rules. So raise this number whenever a move's effect changes, or a
// repair that was saved earlier will come back as a different swatch.
fn key_of(exercise: Str) -> Text { "knitting-rescue-repairs-2/{exercise}" }

pub fn steps_of(exercise: Str) -> List<Step> {
  if @unstored.get(exercise) is some(steps) { return steps }
  text = Storage.get(:session, key_of(exercise)) else return []
  json.try_decode<Repair>(text)?.steps else []
}

pub fn keep(exercise: Str, steps: [Step]) {
  claim Storage.set called

  // This writes only its own key in the tab's storage, so it can't touch the ticks.
  claim before Storage.set(area, key, _) { area == :session and key == key_of(exercise) }
  claim never uses Storage except [Storage.set]

  text = json.encode(Repair { steps })
  if Storage.set(:session, key_of(exercise), text) {
    _ = @unstored.swap_remove(exercise)
  } else {
    @unstored[exercise] = steps
  }
}
