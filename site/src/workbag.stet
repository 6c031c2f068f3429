// The repairs that have been begun in this tab. They outlast a reload, and go when it's closed.
// This doesn't use a storage.slot, since the prover can't see where a slot writes.
//
// Coming back to an exercise has to bring up its latest repair. A page that loads afresh just reads
// it from the tab's storage. But Back and Forward can show a page that the browser had kept, from
// before another visit did more. It can then be out of date in three ways, each with its defense.
//
// 1. The repair on its bench is old. So `catch_up_when_shown_again`, in bench.stet, compares that
//    with `history_of`, and picks the repair up again if they differ.
// 2. Its copy of the tab's storage is old, as it is in Chromium after a visit to another site. The
//    first defense would then see no difference. So `keep` has the browser throw kept pages away,
//    through visits.stet. A browser needn't do that, so the first is still needed.
// 3. It holds a history that the browser wouldn't store, and a later one has been stored since. The
//    first defense would bring the old one back. So `history_of` gives an unstored history only
//    while the storage is as it was when that was refused.
//
// test/coming_back.py tries the first two, and workbag.tests the third. One route gets past them
// all, and README.md gives it under Limits.
import json { Json }
import ./course/attempt { Change }
import ./visits { Visits }

data Repair { history: List<Change> }

Repair is Json {
  is_saved = true
  history as "steps"
}

// A history that the browser wouldn't store, and what the storage had for that exercise then.
data Unstored { history: List<Change>, stored_then: Text? }

// These are by exercise. Each lasts until a reload, or until any visit stores a later repair.
var unstored = Map<Text, Unstored>()

task join_other_visits { Visits.join() }

// A history is replayed by today's rules. So raise this number whenever a move's effect changes, or
// a repair that was saved earlier will come back as a different swatch.
fn key_of(exercise: Str) -> Text { "knitting-rescue-repairs-2/{exercise}" }

pub fn history_of(exercise: Str) -> List<Change> {
  stored = Storage.get(:session, key_of(exercise))
  if @unstored.get(exercise) is some(held) and held.stored_then == stored { return held.history }
  text = stored else return []
  json.try_decode<Repair>(text)?.history else []
}

pub fn keep(exercise: Str, history: [Change]) {
  claim Storage.set called

  // This writes only its own key in the tab's storage, so it can't touch the ticks.
  claim before Storage.set(area, key, _) { area == :session and key == key_of(exercise) }
  claim never uses Storage except [Storage.get, Storage.set]

  text = json.encode(Repair { history })
  if Storage.set(:session, key_of(exercise), text) {
    _ = @unstored.swap_remove(exercise)
    Visits.drop_kept()
  } else {
    @unstored[exercise] = Unstored { history, stored_then: Storage.get(:session, key_of(exercise)) }
  }
}
