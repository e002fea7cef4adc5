// The square as the marshal has drawn it. Lengths are in centimeters.
import ./route { Pose }
import ./vector { Bounds, Vector }

const reach = 50_000
pub const most_corners = 24

// Whatever is dragged comes to rest on a grid this fine.
pub const grid = 50

// A marcher needs this much room on each side of the middle of their body.
const half_a_body = 30.0

pub type Coordinate = Int where -reach <= it <= reach
pub data Point { x: Coordinate, y: Coordinate }

pub fn Point.spot(self) -> Vector { Vector { x: F64(@x), y: F64(@y) } }

pub fn Point.nearest(spot: Vector) -> Point {
  Vector { x, y } = on_the_grid(spot)
  Point { x: x.to_int_clamped(-reach, reach), y: y.to_int_clamped(-reach, reach) }
}

pub fn on_the_grid(spot: Vector) -> Vector {
  Vector { x: (spot.x / F64(grid)).round(), y: (spot.y / F64(grid)).round() } * F64(grid)
}

pub type LandmarkRadius = Int where 25 <= it <= 600

pub table Kind | label: Str      | usual_radius: LandmarkRadius {
  memorial     | "Memorial"      | 250
  dais         | "Saluting base" | 175
  fountain     | "Fountain"      | 200
  tree         | "Tree"          | 150
  flagpole     | "Flagpole"      | 50
}

pub data Landmark { kind: Kind, at: Point, radius: LandmarkRadius }

pub fn Landmark.blocks(self, spot: Vector) -> Bool {
  (spot - @at.spot()).length() < F64(@radius) + half_a_body
}

pub type Corners = List<Point> where 3 <= it.size <= most_corners
pub type Bearing = Int where 0 <= it < 360

// The middle of the front rank forms up at `start`, facing along `bearing`.
pub data Square { corners: Corners, landmarks: List<Landmark>, start: Point, bearing: Bearing }

pub fn Square.start_pose(self) -> Pose { Pose { spot: @start.spot(), bearing: F64(@bearing) } }

pub fn Square.bounds(self) -> Bounds { Bounds.around(@corners.map(corner => corner.spot())) }

// The corner that everything is measured from, which is the furthest north-west.
pub fn Square.origin(self) -> Size {
  claim result < @corners.size
  claim every other in @corners {
    own = @corners[result]
    own.x + own.y < other.x + other.y or (own.x + own.y == other.x + other.y and own.y <= other.y)
  }

  var best = 0
  for i, corner in @corners {
    held = @corners[best]
    if (Int(corner.x) + corner.y, corner.y) < (Int(held.x) + held.y, held.y) { best = i }
  }

  best
}

// How far a spot is east and south of that corner.
pub fn Square.measure(self, spot: Vector) -> Vector { spot - @corners[@origin()].spot() }

// The two ends of the side that begins at this corner.
pub fn Square.side(self, corner: Size) -> (Vector, Vector) {
  (@corners[corner].spot(), @corners[(corner + 1) % @corners.size].spot())
}

// A spot is inside if a line running east from it crosses an odd number of sides.
pub fn Square.has(self, spot: Vector) -> Bool {
  var is_inside = false
  for corner in 0..@corners.size {
    (a, b) = @side(corner)
    if (a.y > spot.y) == (b.y > spot.y) { continue }
    if spot.x < a.x + (b.x - a.x) * (spot.y - a.y) / (b.y - a.y) { is_inside = not is_inside }
  }

  is_inside
}

// Stretches the outline east and south, to this width and depth. The west and north edges of the
// box around it stay put, but the corner that's measured from may move, or give way to another.
pub fn Square.resize(edit self, size: Vector) {
  bounds = @bounds()
  (low, was) = (bounds.low, bounds.size())
  for corner in 0..@corners.size {
    offset = @corners[corner].spot() - low
    x = low.x + offset.x * size.x / max(was.x, 1.0)
    y = low.y + offset.y * size.y / max(was.y, 1.0)
    @corners[corner] = Point.nearest(Vector { x, y })
  }
}

// Something on the square that can be picked up. A peg goes by its command's position.
pub type Piece = corner(Size) | landmark(Size) | start | peg(Size)

pub fn Square.can_remove(self, piece: Piece) -> Bool {
  piece is :landmark(_) or (piece is :corner(_) and @corners.size > 3)
}

pub fn Square.remove(edit self, piece: Piece) {
  require @can_remove(piece)

  if piece is :corner(index) { _ = @corners.remove(index) }
  if piece is :landmark(index) { _ = @landmarks.remove(index) }
}

// Puts a new corner halfway along the side that begins at this one.
pub fn Square.split_side(edit self, corner: Size) -> Piece {
  require @corners.size < most_corners

  (from, to) = @side(corner)
  @corners.insert(corner + 1, Point.nearest((from + to) / 2.0))
  :corner(corner + 1)
}

// A new landmark goes in the middle, or beside whatever is there already.
pub fn Square.add_landmark(edit self, kind: Kind) -> Piece {
  var spot = @bounds().middle()
  while @landmarks.any(other => other.blocks(spot)) { spot.x += 100.0 }
  @landmarks.push(Landmark { kind, at: Point.nearest(spot), radius: kind.usual_radius })
  :landmark(@landmarks.size - 1)
}
