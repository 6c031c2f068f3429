// The stitch patterns that a swatch can be knitted in.
import ./stitch { ColumnIndex, Row, Stitch, column_count, row_count }

// Any chart of knits and purls, as the right side shows it. It's indexed by column, and then by
// row.
pub data Pattern { is_purl: [[Bool; row_count]; column_count] }

pub table Named | label: Str {
  stockinette   | "Stockinette"
  garter        | "Garter stitch"
  rib_1x1       | "1×1 rib"
  rib           | "2×1 rib"
  rib_2x2       | "2×2 rib"
  seed          | "Seed stitch"
  diamond       | "Gansey diamond"
}

// Links that have been given out rely on just these, in this order.
pub const first_five: List<Named> = [:stockinette, :garter, :rib, :seed, :diamond]

fn Named.has_purl(self, column: ColumnIndex, row: Row) -> Bool {
  match self {
    :stockinette => false
    :garter => row % 2 == 1
    :rib_1x1 => column % 2 == 1
    :rib => column % 3 == 1
    :rib_2x2 => column % 4 >= 2
    :seed => (column + row) % 2 == 1
    :diamond => (column - 4).abs() + (row - 5).abs() == 3
  }
}

pub fn Pattern.new(named: Named) -> Pattern {
  var is_purl = [[false; row_count]; column_count]
  for column in 0..column_count {
    for row in 0..row_count { is_purl[column][row] = named.has_purl(column, row) }
  }

  Pattern { is_purl }
}

// A chart has a name whenever it equals that pattern, however it came to.
pub fn Pattern.named(self) -> Named? { Named.all.first_where(it => Pattern(it) == self) }

pub fn Pattern.label(self) -> Str { @named()?.label else "Your chart" }

pub type Squares = one(ColumnIndex, Row) | column(ColumnIndex) | row(Row)

// Swaps knit and purl in those squares, and in no others.
pub fn Pattern.swap(edit self, squares: Squares) {
  claim every at: ColumnIndex {
    every row: Row {
      (@is_purl[at][row] != old @is_purl[at][row])
        == (squares == :one(at, row) or squares == :column(at) or squares == :row(row))
    }
  }

  match squares {
    :one(at, row) => @is_purl[at][row] = not @is_purl[at][row]
    :column(at) => for row in 0..row_count { @is_purl[at][row] = not @is_purl[at][row] }
    :row(row) => for at in 0..column_count { @is_purl[at][row] = not @is_purl[at][row] }
  }
}

// The stitches that the pattern asks for in one column, from the cast-on up.
pub fn Pattern.column(self, column: ColumnIndex) -> List<Stitch> {
  claim result.size == row_count
  claim every row, stitch in result { stitch.strand == row and not stitch.is_twisted }

  List.filled_by(row_count, row => Stitch {
    strand: row,
    kind: if @is_purl[column][row] { :purl } else { :knit },
  })
}
