// What shape each row's yarn takes as it crosses a column, seen from one face.
import ../rules/column { Column }
import ../rules/stitch { Face, Kind, Row }
import ../rules/verdict

// What passes through the top of a loop.
pub type Head = stitch(kind: Kind, level: Row) | needle | tool | nothing

// `level` is the row at whose height the loop is drawn. It isn't the yarn's own row if the strand
// was used out of order.
pub data Loop { kind: Kind, is_twisted: Bool, is_strained: Bool, level: Row, head: Head }

pub type Shape = looped(Loop) | rung | skipped

pub fn of(column: Column, row: Row, facing: Face) -> Shape {
  chain = column.stitches
  place = chain.find_where(stitch => stitch.strand == row) else {
    return if verdict.is_skipped(column, row) { :skipped } else { :rung }
  }

  // However the strands were picked up, the chain itself climbs steadily.
  levels = chain.map(stitch => stitch.strand).sorted()
  head: Head = if chain.get(place + 1) is some(above) {
    :stitch(above.seen_from(facing), levels[place + 1])
  } else {
    match column.hold {
      :needle => :needle
      :pin | :hook => :tool
      :nothing => :nothing
    }
  }

  :looped(Loop {
    kind: chain[place].seen_from(facing),
    is_twisted: chain[place].is_twisted,
    is_strained: verdict.is_out_of_order(chain, place),
    level: levels[place],
    head,
  })
}
