// A spot or a direction on the ground, in centimeters. x runs east and y runs south, as on a map.
pub data Vector { x: F64 = 0.0, y: F64 = 0.0 }
pub Vector is vector

// One centimeter along a compass bearing, on which 0 is north and 90 is east.
pub fn toward(bearing: F64) -> Vector {
  Vector { x: bearing.to_radians().sin(), y: -bearing.to_radians().cos() }
}

pub fn Vector.length(self) -> F64 { (@x * @x + @y * @y).sqrt() }
pub fn Vector.bearing(self) -> F64 { @x.atan2(-@y).to_degrees().floor_mod(360.0) }

const compass_points = [
  "north", "north-east", "east", "south-east", "south", "south-west", "west", "north-west",
]

pub fn compass_point(bearing: F64) -> Str {
  compass_points[(bearing / 45.0).round().to_int_clamped().floor_mod(8)]
}

// A rectangle whose sides run north and east.
pub data Bounds { low: Vector, high: Vector }

pub fn Bounds.around(spots: [Vector]) -> Bounds {
  var low = spots.first() else Vector {}
  var high = low
  for spot in spots {
    low = Vector { x: min(low.x, spot.x), y: min(low.y, spot.y) }
    high = Vector { x: max(high.x, spot.x), y: max(high.y, spot.y) }
  }

  Bounds { low, high }
}

pub fn Bounds.size(self) -> Vector { @high - @low }
pub fn Bounds.middle(self) -> Vector { (@low + @high) / 2.0 }

pub fn Bounds.padded(self, margin: F64) -> Bounds {
  corner = Vector { x: margin, y: margin }
  Bounds { low: @low - corner, high: @high + corner }
}

expect [0.0, 100.0, 350.0, -90.0].map(bearing => Text(compass_point(bearing)))
  == ["north", "east", "north", "west"]
