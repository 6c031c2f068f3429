// Sets how far each column was unraveled against how far it had to be.
import ./stitch { ColumnIndex, Stitch, column_count }
import ./swatch { Swatch }

// How many stitches, counting from the cast-on, can stay where they are. That includes a twisted
// one, since it can be turned on the hook once it's the live loop.
pub fn sound_height(stitches: [Stitch], wanted: [Stitch]) -> Int {
  claim 0 <= result <= min(stitches.size, wanted.size)
  claim every row in 0..result { stitches[row].untwisted() == wanted[row] }

  height = min(stitches.size, wanted.size)
  for row in 0..height {
    if stitches[row].untwisted() != wanted[row] { return row }
    if stitches[row].is_twisted { return row + 1 }
  }

  height
}

// All of these count stitches.
pub data Unraveling {
  // The fewest that any repair has to undo.
  needed: Int,
  // Those that were sound, and were undone anyway.
  too_deep: Int,
  // Those that the learner hooked up and then undid again.
  redone: Int,
}

pub fn Unraveling.unnecessary(self) -> Int { @too_deep + @redone }

pub fn of_column(swatch: Swatch, at: ColumnIndex) -> Unraveling {
  claim result.too_deep >= 0 and result.redone >= 0

  // Once a column matches, all that was undone is accounted for. So no repair beats `needed`.
  claim if swatch.columns[at].stitches == swatch.pattern.column(at) {
    swatch.columns[at].unraveled == result.needed + result.too_deep + result.redone
  }

  // Nobody is blamed for more than they undid.
  claim result.too_deep + result.redone <= swatch.columns[at].unraveled

  column = swatch.columns[at]
  sound = sound_height(column.original, swatch.pattern.column(at))
  Unraveling {
    needed: column.original.size - sound,
    too_deep: max(sound - column.lowest, 0),
    redone: column.unraveled - (column.original.size - column.lowest),
  }
}

pub fn of_each_column(swatch: Swatch) -> List<Unraveling> {
  List.filled_by(column_count, at => of_column(swatch, at))
}

pub fn total_unnecessary(swatch: Swatch) -> Int {
  of_each_column(swatch).sum(it => it.unnecessary())
}
