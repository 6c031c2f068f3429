// The stitch patterns that a swatch can be knitted in.
import ./stitch { ColumnIndex, Row, Stitch, row_count }

pub table Pattern | label: Str {
  stockinette     | "Stockinette"
  garter          | "Garter stitch"
  rib             | "2×1 rib"
  seed            | "Seed stitch"
  diamond         | "Gansey diamond"
}

fn Pattern.has_purl(self, column: ColumnIndex, row: Row) -> Bool {
  match self {
    :stockinette => false
    :garter => row % 2 == 1
    :rib => column % 3 == 1
    :seed => (column + row) % 2 == 1
    :diamond => (column - 4).abs() + (row - 5).abs() == 3
  }
}

// The stitches that the pattern asks for in one column, from the cast-on up.
pub fn Pattern.column(self, column: ColumnIndex) -> List<Stitch> {
  claim result.size == row_count
  claim every row, stitch in result { stitch.strand == row and not stitch.is_twisted }

  List.filled_by(row_count, row => Stitch {
    strand: row,
    kind: if @has_purl(column, row) { :purl } else { :knit },
  })
}
