// The repairs that have been begun in this tab. They outlast a reload, and go when it's closed.
// This doesn't use a storage.slot, since the prover can't see where a slot writes.
import json { Json }
import ./course/attempt { Change }
import ./visits { Visits }

data Repair { history: List<Change> }

Repair is Json {
  is_saved = true
  history as "steps"
}

// A history that the browser wouldn't store, and the text that it had in its place.
data Unstored { history: List<Change>, instead: Text? }

// These are by exercise. Each lasts until a reload, or until any visit stores a later repair.
var unstored = Map<Text, Unstored>()

task join_other_visits { Visits.join() }

// A history is replayed by today's rules. So raise this number whenever a move's effect changes, or
// a repair that was saved earlier will come back as a different swatch.
fn key_of(exercise: Str) -> Text { "knitting-rescue-repairs-2/{exercise}" }

pub fn history_of(exercise: Str) -> List<Change> {
  stored = Storage.get(:session, key_of(exercise))
  if @unstored.get(exercise) is some(held) and held.instead == stored { return held.history }
  text = stored else return []
  json.try_decode<Repair>(text)?.history else []
}

pub fn keep(exercise: Str, history: [Change]) {
  claim Storage.set called

  // This writes only its own key in the tab's storage, so it can't touch the ticks.
  claim before Storage.set(area, key, _) { area == :session and key == key_of(exercise) }
  claim never uses Storage except [Storage.get, Storage.set]

  text = json.encode(Repair { history })
  if Storage.set(:session, key_of(exercise), text) {
    _ = @unstored.swap_remove(exercise)
    Visits.drop_kept()
  } else {
    @unstored[exercise] = Unstored { history, instead: Storage.get(:session, key_of(exercise)) }
  }
}
