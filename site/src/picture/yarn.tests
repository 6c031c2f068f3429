import ../rules/helpers { middle, worked }
import ../rules/pattern { Pattern }
import ../rules/swatch { Move, Setup }
import ./plies

fn points(swatch: Swatch, row: Int, at: Int = middle) -> List<Point> {
  span = lay_out(swatch).first_where(it => it.row == row and it.column == at) else panic("no span")
  span.points
}

fn crown_of(swatch: Swatch, row: Int) -> Point { points(swatch, row)[6] }

fn loop_width(swatch: Swatch, row: Int) -> F64 {
  points(swatch, row)[8].x - points(swatch, row)[4].x
}

test "a purl pushes the head of the loop below it to the front, and turning the work hides it" {
  var swatch = worked(:stockinette, :reversed, 5, [])
  expect stitch.rows_where(row => crown_of(swatch, row).z == 1.0) == [4]
  swatch.make(:turn, middle)
  expect stitch.rows_where(row => crown_of(swatch, row).z == 1.0) == [0, 1, 2, 3, 5, 6, 7, 8]
}

test "only a twisted stitch has crossed legs" {
  swatch = worked(each(Pattern.all), :twisted, 5, [])
  expect stitch.rows_where(row => points(swatch, row)[2].x > points(swatch, row)[10].x) == [5]
}

test "strands that were used out of order change places and are pinched, on both faces" {
  var swatch = worked(:stockinette, :dropped, 6, [:hook(:front), :pull(8), :pull(7), :pull(9)])
  if each(false, true) { swatch.make(:turn, middle) }
  expect crown_of(swatch, 8).y > crown_of(swatch, 7).y
  expect stitch.rows_where(row => loop_width(swatch, row) < 30.0) == [7, 8]
}

test "a skipped strand lies in front of everything else, on both faces" {
  var swatch = worked(:garter, :dropped, 6, [:hook(:front), :pull(8), :pull(9), :needle])
  if each(false, true) { swatch.make(:turn, middle) }
  front = plies.layer_count - 1
  expect stitch.rows_where(row => points(swatch, row).any(it => plies.layer_at(it.z) == front))
    == [7]
}

test "each row is one unbroken length of yarn" (setup: Setup, moves: List<Move>) {
  var swatch = Swatch(setup)
  for move in moves {
    if swatch.refusal(move, middle) is none { swatch.make(move, middle) }
  }

  spans = lay_out(swatch).filter(span => 0 <= span.column < column_count)
  for row in 0..row_count {
    across =
      spans.filter(span => span.row == row).sorted_by(span => span.points[0].x.to_int_clamped())
    expect across.size == column_count and across.all(span => span.points.size == points_in_span)
    for i in 1..column_count {
      expect across[i - 1].points.last() == across[i].points.first()
    }
  }
}

test "only a purl has its feet in front, whichever face is in view" {
  var swatch = worked(:stockinette, :reversed, 5, [])
  expect stitch.rows_where(row => points(swatch, row)[1].z > 0.0) == [5]
  swatch.make(:turn, middle)
  expect stitch.rows_where(row => points(swatch, row)[1].z < 0.0) == [5]
}
