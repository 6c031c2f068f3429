// Where things are in the picture, in its own units.
import ../rules/stitch { ColumnIndex, Face, column_count, row_count }

pub const width = 720.0
pub const height = 610.0
pub const stitch_width = 64.0
pub const row_height = 46.0

const top_row_y = 90.0
pub const needle_y = top_row_y - 23.0

// y points down. z points at the viewer, and the fabric's two faces are at about 1 and -1.
pub data Point { x: F64 = 0.0, y: F64 = 0.0, z: F64 = 0.0 }
pub Point is vector

pub fn Point.flat_length(self) -> F64 { (@x * @x + @y * @y).sqrt() }

// Column 0 is at the right edge of the right side, so turning the work takes it to the left.
pub fn column_x(at: ColumnIndex, facing: Face) -> F64 {
  from_middle = F64(at - column_count / 2) * stitch_width
  width / 2.0 + (if facing == :right { -from_middle } else { from_middle })
}

pub fn row_y(row: Int) -> F64 { top_row_y + F64(row_count - 1 - row) * row_height }
