// One stitch, and how it looks from each face of the work.
import json { Json }

pub const row_count = 10
pub const column_count = 9

// Rows count up from the cast-on, and the last one is on the needle. Columns count from the right
// edge of the right side, as in a knitting chart. The page shows both starting at 1.
pub type Row = Int where 0 <= it < row_count
pub type ColumnIndex = Int where 0 <= it < column_count

pub fn rows_where(is_wanted: fn(Row) -> Bool) -> List<Row> {
  rows: List<Row> = List.filled_by(row_count, row => row)
  rows.filter(is_wanted)
}

pub type Kind = knit | purl

pub table Face | label: Str {
  right        | "right side"
  wrong        | "wrong side"
}

// A knitter counts stitches from their own right, from 1, whichever side is facing them.
pub type StitchNumber = Int where 1 <= it <= column_count

pub fn column_of(stitch: StitchNumber, facing: Face) -> ColumnIndex {
  if facing == :right { stitch - 1 } else { column_count - stitch }
}

pub fn number_of(at: ColumnIndex, facing: Face) -> StitchNumber {
  claim column_of(result, facing) == at

  if facing == :right { at + 1 } else { column_count - at }
}

// Where the hook enters a loop, from the point of view of whoever holds the work.
pub type Side = front | rear
pub Side is Json

pub fn Kind.opposite(self) -> Kind {
  if self == :knit { :purl } else { :knit }
}

pub fn Side.other(self) -> Side {
  if self == :front { :rear } else { :front }
}

pub fn Face.other(self) -> Face {
  if self == :right { :wrong } else { :right }
}

// `strand` is the row whose yarn the stitch is made of. Only its kind on the right side is stored,
// so that the two faces can't disagree.
pub data Stitch { strand: Row, kind: Kind, is_twisted: Bool = false }

pub fn Stitch.untwisted(self) -> Stitch { Stitch { ..self, is_twisted: false } }

pub fn Stitch.seen_from(self, face: Face) -> Kind {
  if face == :right { @kind } else { @kind.opposite() }
}

// A knit stitch on one face is always a purl on the other.
pub proof fn faces_are_opposite(stitch: Stitch) {
  claim (stitch.seen_from(:right) == :knit) == (stitch.seen_from(:wrong) == :purl)
}

// The stitch that a hook makes by entering a loop from `side` and drawing a strand back through it.
pub fn Stitch.hooked(strand: Row, side: Side, facing: Face) -> Stitch {
  claim result.strand == strand and not result.is_twisted
  claim (result.seen_from(facing) == :knit) == (side == :front)

  enters_right_side = (side == :front) == (facing == :right)
  Stitch { strand, kind: if enters_right_side { :knit } else { :purl } }
}

// The side that a hook has to enter from, to make this stitch.
pub fn Stitch.side_to_hook(self, facing: Face) -> Side {
  claim Stitch.hooked(@strand, result, facing) == @untwisted()

  if @seen_from(facing) == :knit { :front } else { :rear }
}
