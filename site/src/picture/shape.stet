// What shape each row's yarn takes as it crosses a column, seen from one face.
import ../rules/column { Column }
import ../rules/stitch { ColumnIndex, Face, Kind, Row }
import ../rules/swatch { Swatch }
import ../rules/verdict

// What passes through the top of a loop.
pub type Head = stitch(kind: Kind, level: Row) | needle | tool | nothing

// `level` is the row at whose height the loop is drawn. It isn't the yarn's own row if the strand
// was used out of order.
pub data Loop { kind: Kind, is_twisted: Bool, is_strained: Bool, level: Row, head: Head }

pub type Shape = looped(Loop) | rung | skipped

pub fn of(column: Column, row: Row, facing: Face) -> Shape {
  // A row with no stitch is a plain strand, which stands out once it has been passed over.
  claim if column.stitches.all(it => it.strand != row) {
    is_passed = column.hold == :needle or any later in column.stitches { later.strand > row }
    result == if is_passed { Shape.skipped } else { Shape.rung }
  }

  // A stitch is drawn as the kind that this face shows, with its twist. It's strained exactly when
  // it crosses another, whatever its kind and whichever face is in view.
  claim every place, made in column.stitches {
    if made.strand == row {
      result is :looped(drawn)
        and (drawn.kind == made.kind) == (facing == :right)
        and drawn.is_twisted == made.is_twisted
        and drawn.is_strained == verdict.crosses_another(column.stitches, place)
    }
  }

  // Its head goes round the next stitch of the chain, or else round whatever holds the live loop.
  claim every place, made in column.stitches {
    if made.strand == row and result is :looped(drawn) {
      is_live = place == column.stitches.size - 1
      match drawn.head {
        :stitch(kind, _) => not is_live and kind == column.stitches[place + 1].seen_from(facing)
        :needle => is_live and column.hold == :needle
        :tool => is_live and column.hold is :pin | :hook
        :nothing => is_live and column.hold == :nothing
      }
    }
  }

  chain = column.stitches
  place = chain.find_where(stitch => stitch.strand == row) else {
    return if verdict.is_skipped(column, row) { :skipped } else { :rung }
  }

  // However the strands were picked up, the chain itself climbs steadily.
  levels = chain.map(stitch => stitch.strand).sorted()
  head: Head = if chain.get(place + 1) is some(above) {
    :stitch(above.seen_from(facing), levels[place + 1])
  } else {
    match column.hold {
      :needle => :needle
      :pin | :hook => :tool
      :nothing => :nothing
    }
  }

  :looped(Loop {
    kind: chain[place].seen_from(facing),
    is_twisted: chain[place].is_twisted,
    is_strained: verdict.is_out_of_order(chain, place),
    level: levels[place],
    head,
  })
}

// No fault hides, on either face: a row is shaped like the pattern's stitch just when it has none.
pub proof fn every_fault_shows(swatch: Swatch, at: ColumnIndex, row: Row, facing: Face) {
  spec looks_right = of(swatch.columns[at], row, facing) is :looped(drawn)
    and drawn.kind == swatch.pattern.column(at)[row].seen_from(facing)
    and not drawn.is_twisted
    and not drawn.is_strained
  claim looks_right == (verdict.fault_at(swatch, at, row) is none)
}
