// Turns a curve into twisted yarn. The yarn is a run of short slanted strokes, one for each turn of
// a ply, and each goes into a layer by its depth. Painting the layers from the back makes the loops
// pass over and under each other.
import ./curve { Curve }
import ./layout { Point }

pub const layer_count = 9

const ply_spacing = 9.0

// A stroke reaches this far across the yarn and along it, each way from its middle.
const half_across = 4.6
const half_along = 7.5

// The part of some yarn that lies in one layer, as two SVG paths.
pub data Paths { core: Text = "", plies: Text = "" }

pub fn layer_at(depth: F64) -> Int {
  ((depth + 1.0) * 3.2).round().to_int_clamped(0, layer_count - 1)
}

pub fn in_layer(points: [Point], layer: Int) -> Paths {
  curve = Curve.through(points)

  // A whole number of plies fits the curve, so that there's no seam where it meets the next.
  count = (curve.length() / ply_spacing).round().to_int_clamped(low: 1)
  spacing = curve.length() / F64(count)

  var paths = Paths {}, is_pen_down = false
  for i in 0..count {
    middle = (F64(i) + 0.5) * spacing
    is_in_layer = layer_at(curve.at(middle).z) == layer
    if is_in_layer {
      if not is_pen_down { paths.core.add("M{pair(curve.at(middle - spacing / 2.0))}") }
      paths.core.add("L{pair(curve.at(middle))}L{pair(curve.at(middle + spacing / 2.0))}")
      paths.plies.add(ply(curve, middle))
    }

    is_pen_down = is_in_layer
  }

  paths
}

fn ply(curve: Curve, middle: F64) -> Text {
  start = curve.at(middle - half_along, aside: -half_across)
  end = curve.at(middle + half_along, aside: half_across)
  bend = curve.at(middle) * 2.0 - (start + end) / 2.0
  "M{pair(start)}Q{pair(bend)} {pair(end)}"
}

fn pair(point: Point) -> Text { "{point.x.to_fixed(1)} {point.y.to_fixed(1)}" }
