// A square of 20 m, less its north-east quarter.
fn ell() -> Square {
  corners = [(0, 0), (1000, 0), (1000, 1000), (2000, 1000), (2000, 2000), (0, 2000)]
  Square {
    corners: corners.map(((x, y)) => Point { x, y }),
    landmarks: [],
    start: Point { x: 0, y: 0 },
    bearing: 0,
  }
}

test "a notch in the outline is off the square" {
  spots = [(500.0, 500.0), (1500.0, 500.0), (1500.0, 1500.0), (-1.0, 1000.0), (500.0, 1000.0)]
  expect spots.map(((x, y)) => ell().has(Vector { x, y })) == [true, false, true, false, true]
}

test "resizing keeps the outline's shape" {
  var square = ell()
  square.resize(Vector { x: 4000.0, y: 1000.0 })
  expect square.corners[2] == Point { x: 2000, y: 500 }
  expect square.corners[4] == Point { x: 4000, y: 1000 }
}

test "the last side is split between the last corner and the first" {
  var square = ell()
  piece = square.split_side(5)
  expect piece is :corner(index) and square.corners[index] == Point { x: 0, y: 1000 }
}

test "a triangle keeps its corners" {
  var square = ell()
  for _ in 0..3 { square.remove(:corner(0)) }
  expect not square.can_remove(:corner(0)) and not square.can_remove(:start)
}

test "a second landmark doesn't land on the first" {
  var square = ell()
  _ = square.add_landmark(:fountain)
  _ = square.add_landmark(:flagpole)
  expect square.landmarks.map(it => it.at)
    == [Point { x: 1000, y: 1000 }, Point { x: 1300, y: 1000 }]
}

test "a landmark is in the way of a shoulder too" {
  tree = Landmark { kind: :tree, at: Point { x: 0, y: 0 }, radius: 100 }
  expect tree.blocks(Vector { x: 129.0 }) and not tree.blocks(Vector { x: 131.0 })
}
