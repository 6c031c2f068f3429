import ../rules/helpers { botched }
import ../rules/pattern { Pattern }
import ../rules/stitch { Face }
import ./yarn

fn points_of(path: Str) -> List<Point> {
  spaced = path.replace("M", " ").replace("L", " ").replace("Q", " ")
  numbers = spaced.split(' ').list().filter_map(word => word.to_float())
  List.filled_by(numbers.size / 2, i => Point { x: numbers[2 * i], y: numbers[2 * i + 1] })
}

// A ply has a start, a bend and an end. It slants across the yarn, so only its middle is on the
// curve.
fn middles_of(plies: Str) -> List<Point> {
  points = points_of(plies)
  List.filled_by(
    points.size / 3,
    i => (points[3 * i] + points[3 * i + 1] * 2.0 + points[3 * i + 2]) / 4.0,
  )
}

fn is_near_one(point: Point, others: [Point]) -> Bool {
  others.any(other => (other - point).flat_length() < 6.0)
}

test "the painted yarn goes through each point that was laid out, at about its depth" {
  for span in yarn.lay_out(botched(Pattern(:seed), each(Face.all), 1)) {
    layers = List.filled_by(layer_count, layer => in_layer(span.points, layer))
    for i, point in span.points {
      // A ply is painted at the depth of its middle, which may be a layer away from the point's.
      // A loose strand rises so steeply out of the fabric that a span's end may be in any layer.
      own = layer_at(point.z)
      reach = if i == 0 or i == span.points.size - 1 { layer_count } else { 1 }
      near = layers[max(own - reach, 0)..min(own + reach + 1, layer_count)]
      expect is_near_one(point, near.flat_map(paths => points_of(paths.core)))
      expect is_near_one(point, near.flat_map(paths => middles_of(paths.plies)))
    }
  }
}
