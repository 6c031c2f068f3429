// Draws a swatch, with each tool slipped in between the layers of yarn that it lies between.
import ../rules/stitch { ColumnIndex }
import ../rules/swatch { Swatch }
import ./fabric
import ./layout { Point }
import ./tools
import ./yarn { Span }

const above_needle = 4
const above_tools = 7

// The middle of the opening in a column's live loop.
pub fn loop_center(swatch: Swatch, at: ColumnIndex) -> Point {
  level = swatch.columns[at].stitches.map(stitch => stitch.strand).max()
    else panic("a column has a cast-on")
  Point { x: layout.column_x(at, swatch.facing), y: layout.row_y(level) - 6.0 }
}

pub view Knitting(swatch: Swatch, spans: [Span]) {
  <fabric.Layers spans={spans} to={above_needle}/>
  <tools.Needle points_right={swatch.facing == :right}/>
  <fabric.Layers spans={spans} from={above_needle} to={above_tools}/>
  for at, column in swatch.columns key at {
    match column.hold {
      :hook => <tools.Hook at={loop_center(swatch, at)} is_behind={swatch.hook_side == :rear}/>
      :pin => <tools.Pin at={loop_center(swatch, at)}/>
      :needle | :nothing => {}
    }
  }
  <fabric.Layers spans={spans} from={above_tools}/>
}
