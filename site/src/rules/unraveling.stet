// Sets how far each column was unraveled against how far it had to be.
import ./stitch { ColumnIndex, Stitch, column_count }
import ./swatch { Swatch }

// How many stitches, counting from the cast-on, can stay where they are. That includes a twisted
// one, since it can be turned on the hook once it's the live loop.
pub fn sound_height(stitches: [Stitch], wanted: [Stitch]) -> Int {
  claim 0 <= result <= min(stitches.size, wanted.size)
  claim every row in 0..result { stitches[row].untwisted() == wanted[row] }
  claim every row in 0..result - 1 { stitches[row] == wanted[row] }

  // It stops short only at a twist, or below a stitch that has to come out.
  claim result == min(stitches.size, wanted.size)
    or (result > 0 and stitches[result - 1].is_twisted)
    or stitches[result].untwisted() != wanted[result]

  height = min(stitches.size, wanted.size)
  for row in 0..height {
    if stitches[row].untwisted() != wanted[row] { return row }
    if stitches[row].is_twisted { return row + 1 }
  }

  height
}

// All of these count stitches.
pub data Unraveling {
  // The fewest that any repair has to undo.
  needed: Int,
  // Those that were sound, and were undone anyway.
  too_deep: Int,
  // Those that the learner hooked up and then undid again.
  redone: Int,
}

pub fn Unraveling.unnecessary(self) -> Int { @too_deep + @redone }

pub fn of_column(swatch: Swatch, at: ColumnIndex) -> Unraveling {
  claim result.too_deep >= 0 and result.redone >= 0

  // Once a column matches, all that was undone is accounted for. So no repair beats `needed`.
  claim if swatch.columns[at].stitches == swatch.pattern.column(at) {
    swatch.columns[at].unraveled == result.needed + result.too_deep + result.redone
  }

  // Nobody is blamed for more than they undid.
  claim result.too_deep + result.redone <= swatch.columns[at].unraveled

  // Nor does waste go unreported, even if the repair is unfinished.
  claim result.unnecessary() >= swatch.columns[at].unraveled - result.needed

  // A column that had no mistake needed nothing.
  claim if swatch.columns[at].original == swatch.pattern.column(at) { result.needed == 0 }

  column = swatch.columns[at]
  sound = sound_height(column.original, swatch.pattern.column(at))
  Unraveling {
    needed: column.original.size - sound,
    too_deep: max(sound - column.lowest, 0),
    redone: column.unraveled - (column.original.size - column.lowest),
  }
}

pub fn of_each_column(swatch: Swatch) -> List<Unraveling> {
  claim result.size == column_count and every at, it in result { it == of_column(swatch, at) }

  List.filled_by(column_count, at => of_column(swatch, at))
}

pub fn total_unnecessary(swatch: Swatch) -> Int {
  // "Without a stitch wasted" is said only if no column was undone further than it needed.
  claim (result == 0) == every at in 0..column_count { of_column(swatch, at).unnecessary() == 0 }

  of_each_column(swatch).sum(it => it.unnecessary())
}
