import ./helpers { botched, middle, worked }
import ./pattern { Pattern }

fn faults(swatch: Swatch) -> List<(Int, Fault)> {
  var found = List<(Int, Fault)>()
  for row in 0..row_count {
    if fault_at(swatch, middle, row) is some(fault) { found.push((row, fault)) }
  }

  found
}

expect faults(worked(:seed, :dropped, 7, [])) == [(8, :unworked), (9, :unworked)]
expect faults(worked(:seed, :twisted, 3, [])) == [(3, :twisted)]
expect faults(worked(:seed, :reversed, 4, [])) == [(4, :reversed)]

test "a column that matches passes only once its loop is off the hook and secured" {
  var swatch = worked(:garter, :dropped, 7, [:hook(:front), :pull(8), :hook(:rear), :pull(9)])
  expect matching_count(swatch) == 90 and not passes(swatch)
  swatch.make(:pin, middle)
  expect passes(swatch)
  swatch.make(:needle, middle)
  expect passes(swatch)
}

test "a skipped strand is one fault" {
  swatch = worked(:stockinette, :dropped, 6, [:hook(:front), :pull(8), :pull(9), :needle])
  expect faults(swatch) == [(7, :skipped)]
  expect matching_count(swatch) == 89 and not passes(swatch)
}

test "going back on the needle early skips the strands above, but a pin doesn't" {
  expect faults(worked(:rib, :dropped, 7, [:needle])) == [(8, :skipped), (9, :skipped)]
  expect faults(worked(:rib, :dropped, 7, [:pin])) == [(8, :unworked), (9, :unworked)]
}

test "going back for a skipped strand crosses two rows" {
  swatch = worked(:stockinette, :dropped, 6, [:hook(:front), :pull(8), :pull(7), :pull(9), :needle])
  expect faults(swatch) == [(7, :out_of_order), (8, :out_of_order)] and not passes(swatch)
}

test "the botched swatches that other tests rely on have every fault in every column" {
  swatches = List.filled_by(20, seed => botched(Pattern(:seed), :wrong, seed))
  for at in 0..column_count {
    for fault in Fault.all {
      expect swatches.any(it => not rows_with(it, at, fault).is_empty())
    }
  }
}
