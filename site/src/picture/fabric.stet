// Paints yarn, one layer of depth at a time. Its colors are in fabric.css.
import ./plies
import ./yarn { Span }

// Paints the layers from `from` up to but not including `to`, so that a tool can go between two.
pub view Layers(spans: [Span], from: Int = 0, to: Int = plies.layer_count) {
  for layer in from..to {
    <g class="layer depth-{layer}" style.--layer={layer}>
      for i, span in spans key i { <Strokes span={span} layer={layer}/> }
    </g>
  }
}

view Strokes(span: Span, layer: Int) {
  live paths = plies.in_layer(span.points, layer)

  if not @paths.core.is_empty() {
    <g class="yarn dye-{span.row + 1} column-{span.column + 1}">
      <path class="shadow" d={@paths.core}/>
      <path class="edge" d={@paths.plies}/>
      <path class="body" d={@paths.plies}/>
    </g>
  }
}
