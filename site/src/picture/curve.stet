// A smooth curve through some points, which can be followed by distance.
import ./layout { Point }

const steps_between_points = 5

// `distances` says how far along the curve each sample is, as it's seen flat.
pub type Curve { samples: List<Point>, distances: List<F64> }

// This is a Catmull-Rom spline.
pub fn Curve.through(points: [Point]) -> Curve {
  last = points.size - 1
  var samples = List<Point>()
  for i in 0..last {
    (a, b, c, d) = (points[max(i - 1, 0)], points[i], points[i + 1], points[min(i + 2, last)])
    cubic = (b - c) * 3.0 + d - a
    square = a * 2.0 - b * 5.0 + c * 4.0 - d
    for step in 0..steps_between_points {
      t = F64(step) / F64(steps_between_points)
      samples.push(b + ((cubic * t + square) * t + c - a) * (t / 2.0))
    }
  }

  samples.push(points[last])
  var distances: List<F64> = [0.0]
  for i in 1..samples.size {
    distances.push(distances[i - 1] + (samples[i] - samples[i - 1]).flat_length())
  }

  Curve { samples, distances }
}

pub fn Curve.length(self) -> F64 { @distances[@distances.size - 1] }

// The point that's `distance` along the curve, and `aside` to its left. Past either end, the curve
// goes straight on.
pub fn Curve.at(self, distance: F64, aside: F64 = 0.0) -> Point {
  i = (@distances.partition_point(reached => reached <= distance) - 1).clamp(0, @samples.size - 2)
  step = @samples[i + 1] - @samples[i]
  heading = step / max(step.flat_length(), 0.001)
  @samples[i] + heading * (distance - @distances[i]) + Point { x: heading.y, y: -heading.x } * aside
}
