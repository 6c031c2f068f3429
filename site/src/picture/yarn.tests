import ../rules/helpers { botched, make_unless_refused, middle, worked }
import ../rules/pattern { Named, Pattern }
import ../rules/stitch { Stitch }
import ../rules/swatch { Move, Setup }
import ./plies

fn points(swatch: Swatch, row: Int, at: Int = middle) -> List<Point> {
  span = lay_out(swatch).first_where(it => it.row == row and it.column == at) else panic("no span")
  span.points
}

fn crown_of(swatch: Swatch, row: Int) -> Point { points(swatch, row)[6] }

fn loop_width(swatch: Swatch, row: Int) -> F64 {
  points(swatch, row)[8].x - points(swatch, row)[4].x
}

test "a purl pushes the head of the loop below it to the front, and turning the work hides it" {
  var swatch = worked(:stockinette, :reversed, 5, [])
  expect stitch.rows_where(row => crown_of(swatch, row).z == 1.0) == [4]
  swatch.make(:turn, middle)
  expect stitch.rows_where(row => crown_of(swatch, row).z == 1.0) == [0, 1, 2, 3, 5, 6, 7, 8]
}

test "only a twisted stitch has crossed legs" {
  twisted = each(5, 9)
  swatch = worked(each(Named.all), :twisted, twisted, [])
  expect stitch.rows_where(row => points(swatch, row)[2].x > points(swatch, row)[10].x) == [twisted]
}

test "a loop that has just slid off hangs below the top of the needle, and has no ladder" {
  swatch = worked(each(Named.all), :dropped, 9, [])
  expect crown_of(swatch, 9).y >= layout.needle_y
    and points(swatch, 9, at: 3)[6].y < layout.needle_y
  expect stitch.rows_where(row => points(swatch, row)[0].y != row_y(row) + sinker_drop).is_empty()
}

test "strands that were used out of order change places and are pinched, on both faces" {
  var swatch = worked(:stockinette, :dropped, 6, [:hook(:front), :pull(8), :pull(7), :pull(9)])
  if each(false, true) { swatch.make(:turn, middle) }
  expect crown_of(swatch, 8).y > crown_of(swatch, 7).y
  expect stitch.rows_where(row => loop_width(swatch, row) < 30.0) == [7, 8]
}

test "a skipped strand lies in front of everything else, on both faces" {
  var swatch = worked(:garter, :dropped, 6, [:hook(:front), :pull(8), :pull(9), :needle])
  if each(false, true) { swatch.make(:turn, middle) }
  front = plies.layer_count - 1
  expect stitch.rows_where(row => points(swatch, row).any(it => plies.layer_at(it.z) == front))
    == [7]
}

test "each row is one unbroken length of yarn" (setup: Setup, moves: List<Move>) {
  var swatch = Swatch(setup)
  for move in moves { make_unless_refused(edit swatch, move, middle) }

  spans = lay_out(swatch).filter(span => 0 <= span.column < column_count)
  for row in 0..row_count {
    across =
      spans.filter(span => span.row == row).sorted_by(span => span.points[0].x.to_int_clamped())
    expect across.size == column_count and across.all(span => span.points.size == points_in_span)
    for i in 1..column_count {
      expect across[i - 1].points.last() == across[i].points.first()
    }
  }
}

test "only a purl has its feet in front, whichever face is in view" {
  var swatch = worked(:stockinette, :reversed, 5, [])
  expect stitch.rows_where(row => points(swatch, row)[1].z > 0.0) == [5]
  swatch.make(:turn, middle)
  expect stitch.rows_where(row => points(swatch, row)[1].z < 0.0) == [5]
}

// This reads one stitch off the yarn's points, without the help of shape.stet or the verdict.
fn expect_drawn(yarn: [Point], chain: [Stitch], place: Int, facing: Face) {
  made = chain[place]
  is_purl_here = (made.kind == :purl) == (facing == :right)
  expect (yarn[1].z > 0.0) == is_purl_here and (yarn[11].z > 0.0) == is_purl_here
  expect (yarn[2].x > yarn[10].x) == made.is_twisted

  // The chain climbs through the rows that it has used, so strands that were swapped change places.
  level = stitch.rows_where(row => chain.any(it => it.strand == row))[place]
  expect yarn[2].y == row_y(level) + 21.0

  // What holds a live loop decides its width. One that's out of order has always changed places.
  is_crossed = chain[..place].any(it => it.strand > made.strand)
    or chain[place..].any(it => it.strand < made.strand)
  if chain.get(place + 1) is some(above) {
    expect yarn[8].x - yarn[4].x == if is_crossed { 28.0 } else { 47.0 }
    expect (yarn[6].z > 0.0) == ((above.kind == :purl) == (facing == :right))
  } else {
    expect (level != made.strand) == is_crossed
  }
}

test "the yarn shows every stitch and strand of a botched swatch as it is" (
  seed: Int,
  own: Pattern,
) {
  swatch = botched(each(Named.all.map(it => Pattern(it)) + [own]), each(Face.all), seed)
  for span in lay_out(swatch) {
    if not 0 <= span.column < column_count { continue }
    column = swatch.columns[span.column]
    chain = column.stitches
    from_left = if swatch.facing == :right { 8 - span.column } else { span.column }
    expect span.points[6].x == 104.0 + 64.0 * F64(from_left)
    if chain.find_where(it => it.strand == span.row) is some(place) {
      expect_drawn(span.points, chain, place, swatch.facing)
    } else {
      is_passed = column.hold == :needle or chain.any(it => it.strand > span.row)
      expect (plies.layer_at(span.points[6].z) == plies.layer_count - 1) == is_passed
    }
  }
}
