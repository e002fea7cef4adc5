// The text that SVG needs for places on the ground. One unit of a drawing is a centimeter.
import ../rules/square { Square }
import ../rules/vector { Bounds, Vector }

fn pair(spot: Vector) -> Text {
  "{spot.x.round().to_int_clamped()} {spot.y.round().to_int_clamped()}"
}

pub fn line_through(spots: [Vector]) -> Text { "M " + spots.map(pair).join(" L ") }

pub fn outline(square: Square) -> Text {
  line_through(square.corners.map(corner => corner.spot())) + " Z"
}

pub fn placed(spot: Vector, bearing: F64 = 0.0) -> Text {
  "translate({pair(spot)}) rotate({bearing.round().to_int_clamped().floor_mod(360)})"
}

pub fn view_box(bounds: Bounds) -> Text { "{pair(bounds.low)} {pair(bounds.size())}" }

// The browser fits a drawing inside its element, and centers it.
pub fn spot_under(event: PointerEvent, frame: Bounds) -> Vector {
  scale = max(frame.size().x / event.width, frame.size().y / event.height)
  frame.middle()
    + Vector { x: event.x - event.width / 2.0, y: event.y - event.height / 2.0 } * scale
}

// The size for labels and handles, which should look the same on a large square as on a small one.
pub fn label_scale(bounds: Bounds) -> F64 {
  max(bounds.size().x / 42.0, bounds.size().y / 24.0) / 100.0
}
