// Draws a swatch, with each tool slipped in between the layers of yarn that it lies between.
import ../rules/column { Column }
import ../rules/stitch { ColumnIndex, Row }
import ../rules/swatch { Swatch }
import ./fabric
import ./layout { Point }
import ./tools
import ./yarn { Span }

const above_needle = 4
const above_tools = 7

// The row at whose height a column's live loop is drawn.
pub fn loop_level(column: Column) -> Row {
  column.stitches.map(stitch => stitch.strand).max() else panic("a column has a cast-on")
}

// The middle of the opening in a column's live loop.
pub fn loop_center(swatch: Swatch, at: ColumnIndex) -> Point {
  level = loop_level(swatch.columns[at])
  Point { x: layout.column_x(at, swatch.facing), y: layout.row_y(level) - 6.0 }
}

pub view Knitting(swatch: Swatch, spans: [Span]) {
  live hooked = swatch.hooked_column()

  <fabric.Layers spans={spans} to={above_needle}/>
  <tools.Needle points_right={swatch.facing == :right}/>
  <fabric.Layers spans={spans} from={above_needle} to={above_tools}/>
  for at, column in swatch.columns key at {
    if column.hold == :pin { <tools.Pin at={loop_center(swatch, at)}/> }
  }
  if @hooked is some(at) and swatch.hook_side == :front {
    <tools.Hook at={loop_center(swatch, at)} is_behind={false}/>
  }
  <fabric.Layers spans={spans} from={above_tools}/>

  // From the rear, the hook's tip comes out in front of the loop.
  if @hooked is some(at) and swatch.hook_side == :rear {
    <tools.Hook at={loop_center(swatch, at)} is_behind={true}/>
  }
}
