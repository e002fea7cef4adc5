// The mark on the corner that everything is measured from.
import ../rules/square { Square }
import ../rules/vector { Bounds }
import ./drawing

// The ground, widened to take in the mark.
pub fn with_origin(ground: Bounds, square: Square, scale: F64) -> Bounds {
  mark = Bounds.around([square.corners[square.origin()].spot()]).padded(105.0 * scale)
  Bounds.around([ground.low, ground.high, mark.low, mark.high])
}

pub view Origin(square: Square, scale: F64) {
  <g
    class="origin"
    transform="{drawing.placed(square.corners[square.origin()].spot())} scale({scale.to_fixed(2)})"
  >
    <circle r="78"/>
    <path d="M -105 0 H 105 M 0 -105 V 105"/>
    <text x="75" y="130">"Measure from here"</text>
  </g>
}
