// Lays the yarn out in three dimensions. There are no separate drawings for a V and a bump: both
// come from which way one loop passes through the next, as they do in wool.
import ../rules/stitch { Face, Kind, Row, column_count, row_count }
import ../rules/swatch { Swatch }
import ./layout { Point, row_y }
import ./shape { Head, Loop, Shape }

// One row's yarn, from the left of a column to its right. Every shape has the same number of
// points, so that one can flow into another. The turns at the edges count as columns -1 and 9.
pub data Span {
  row: Row,
  column: Int,
  // These are frozen so that a span that hasn't moved is quick to compare, and isn't redrawn.
  points: Frozen<List<Point>>,
}

const points_in_span = 13

// How far below the middle of its row the yarn passes from one column to the next. A loose strand
// has slack, and rides higher.
const sinker_drop = 41.0
const strand_drop = 17.0

pub fn lay_out(swatch: Swatch) -> List<Span> {
  var spans = List<Span>()
  for row in 0..row_count {
    shapes = swatch.columns.map(column => shape.of(column, row, swatch.facing))
    step_left = if swatch.facing == :right { 1 } else { -1 }
    for at in 0..column_count {
      x = layout.column_x(at, swatch.facing)
      left = join(shapes[at], shapes.get(at + step_left), x - layout.stitch_width / 2.0, row)
      right = join(shapes[at], shapes.get(at - step_left), x + layout.stitch_width / 2.0, row)
      between = inner_points(shapes[at], row).map(point => point + Point { x })
      spans.push(Span { row, column: at, points: Frozen.of([left] + between + [right]) })
    }
  }

  for row in 1..row_count { spans.push(selvedge(spans, row, swatch.facing)) }

  spans
}

// The yarn when it has come `part` of the way from one layout to another.
pub fn blend(from: [Span], to: [Span], part: F64) -> List<Span> {
  var spans: List<Span> = from
  for i, edit span in spans {
    (start, end) = (from[i].points, to[i].points)
    if start == end { continue }
    span.points = Frozen.of(List.filled_by(start.size, j => start[j] + (end[j] - start[j]) * part))
  }

  spans
}

// The yarn turns up into each row from the one below, at one edge and then at the other.
fn selvedge(spans: [Span], row: Row, facing: Face) -> Span {
  at = if row % 2 == 0 { 0 } else { column_count - 1 }
  is_left = layout.column_x(at, facing) < layout.width / 2.0
  (end, outward) = if is_left { (0, -1.0) } else { (points_in_span - 1, 1.0) }
  from = spans[(row - 1) * column_count + at].points[end]
  to = spans[row * column_count + at].points[end]
  bulge = Point { x: 9.0 * outward }
  points: List<Point> = [from, from * 0.75 + to * 0.25 + bulge, from * 0.25 + to * 0.75 + bulge, to]
  Span { row, column: if at == 0 { -1 } else { column_count }, points: Frozen.of(points) }
}

// The point where a span meets its neighbor. Both work out the same one.
fn join(own: Shape, neighbor: Shape?, x: F64, row: Row) -> Point {
  other = neighbor else own
  drop = if own is :looped(_) and other is :looped(_) { sinker_drop } else { strand_drop }
  Point { x, y: row_y(row) + drop, z: (foot_depth(own) + foot_depth(other)) / 2.0 }
}

fn foot_depth(of: Shape) -> F64 {
  match of {
    :looped(it) => -toward_viewer(it.kind)
    :rung | :skipped => 0.0
  }
}

// A knit comes through the loop below toward the viewer, and a purl goes away.
fn toward_viewer(kind: Kind) -> F64 {
  if kind == :knit { 1.0 } else { -1.0 }
}

fn inner_points(of: Shape, row: Row) -> List<Point> {
  match of {
    :looped(it) => half_loop(it, row, -1.0) + [crown(it)] + half_loop(it, row, 1.0).reversed()
    :rung => strand(row, 0.6)
    // In wool, a skipped strand floats across just one face. Here it shows on both.
    :skipped => strand(row, 1.6)
  }
}

fn strand(row: Row, depth: F64) -> List<Point> {
  List.filled_by(points_in_span - 2, i => {
    across = F64(i - 5) / 6.0
    arch = 1.0 - across * across
    kink = (across * 5.0 + F64(row) * 2.0).sin() * 1.5
    Point {
      x: across * layout.stitch_width / 2.0,
      y: row_y(row) + strand_drop - (14.0 + kink) * arch,
      z: depth * arch.sqrt(),
    }
  })
}

// One side of a loop, from its foot up. `side` is -1 for the left and 1 for the right.
fn half_loop(it: Loop, row: Row, side: F64) -> List<Point> {
  forward = toward_viewer(it.kind)
  y = row_y(it.level)
  top = crown(it)
  shoulder = shoulder_of(it, side)
  var foot = Point { x: 16.0 * side, y: (y + row_y(row)) / 2.0 + 35.0, z: -0.9 * forward }
  var neck = Point { x: 8.0 * side, y: y + 21.0, z: 0.15 * forward }
  var leg = (neck + shoulder) / 2.0 + Point { x: side, z: 0.45 * (forward + head_pull(it.head)) }

  if it.is_twisted {
    // The legs change places, and one passes over the other.
    foot = Point { x: -14.0 * side, y: foot.y + 1.0, z: foot.z }
    neck = Point { x: -17.0 * side, y: y + 21.0, z: 1.1 * forward }
    leg = Point { x: 4.0 * side, y: leg.y - 2.0, z: 1.2 * forward + 0.2 * side }
  }

  corner = Point { x: shoulder.x * 0.68, y: top.y + 5.0, z: top.z * 0.8 + shoulder.z * 0.4 }
  [foot, neck, leg, shoulder, corner]
}

fn head_pull(head: Head) -> F64 {
  if head is :stitch(kind, _) { toward_viewer(kind) } else { 0.0 }
}

// The widest point of a loop. Whatever holds a live loop passes between its two shoulders.
fn shoulder_of(it: Loop, side: F64) -> Point {
  y = crown(it).y + 19.0
  match it.head {
    :stitch(kind, _) => {
      reach = if it.is_strained { 14.0 } else { 23.5 }
      Point { x: reach * side, y, z: 0.15 * toward_viewer(kind) }
    }
    :needle => Point { x: 13.0 * side, y, z: 0.05 + 0.85 * side }
    :tool => Point { x: 19.0 * side, y, z: 1.15 - 0.35 * side }
    :nothing => Point { x: 19.0 * side, y, z: 1.1 }
  }
}

fn crown(it: Loop) -> Point {
  match it.head {
    :stitch(kind, level) => Point { y: row_y(level) + 5.0, z: -toward_viewer(kind) }
    :needle => Point { y: layout.needle_y - 20.0, z: 0.3 }
    :tool | :nothing => Point { y: row_y(it.level) - 23.0, z: 1.2 }
  }
}
