// A wheel as it lies along the route, and what it does to a stride. Lengths are in centimeters.
import math { pi }
import ./ranks { Ranks }
import ./track { Wheel }

pub table Side | sign: Int {
  left         | -1
  right        | 1
}

pub type Positive = Int where it > 0

// `start` and `length` are measured along the middle of the column, and so is `radius`. `call` is
// the position on the track of the command that ordered it.
pub data Bend { call: Size, side: Side, start: Int, length: Size, radius: Positive, degrees: Int }

pub fn Bend.new(call: Size, side: Side, start: Int, wheel: Wheel, ranks: Ranks) -> Bend {
  claim result.start == start

  // The whole column stays outside the wheel's center, so nobody has to step backward.
  claim every member in 0..ranks.members.size {
    result.radius + result.outward(ranks.station(member, 0).across) > 0
  }

  radius = wheel.inside_radius + ranks.width() / 2
  length = (F64(radius) * F64(wheel.degrees) * pi / 180.0).ceil().to_int_clamped(0, 10_000)
  Bend { call, side, start, length, radius, degrees: wheel.degrees }
}

pub fn Bend.end(self) -> Int { @start + @length }

// How much further from the wheel's center a file is than the middle of the column.
pub fn Bend.outward(self, across: Int) -> Int {
  claim result == (if @side == :left { across } else { -across })

  -@side.sign * across
}

// How much of the route between these two points is in the bend. Its length was rounded up, so the
// last centimeter is partly straight, and the inside files get no discount for it.
fn Bend.overlap(self, across: Int, from: Int, to: Int) -> Int {
  end = if @outward(across) < 0 { @end() - 1 } else { @end() }
  max(0, min(to, end) - max(from, @start))
}

// How much further a file walks than the middle does, while the middle covers this much of the
// bend. It's negative on the inside, and is rounded up so that no long stride can hide.
pub fn Bend.extra(self, across: Int, covered: Int) -> Int {
  // Arcs through the same angle are in proportion to their radii.
  spec arc = covered * (@radius + @outward(across))
  claim (covered + result - 1) * @radius < arc <= (covered + result) * @radius

  (covered * @outward(across)).ceil_div(@radius)
}

// The stride that takes someone in this file from one point of the route to another.
pub fn stride(bends: [Bend], across: Int, from: Int, to: Int) -> Int {
  var length = to - from
  for bend in bends {
    if bend.start < to and from < bend.end() {
      length += bend.extra(across, bend.overlap(across, from, to))
    }
  }

  length
}

test "the outside of a wheel strides longer, and the inside shorter" {
  bends = [Bend { call: 0, side: :left, start: 1000, length: 629, radius: 400, degrees: 90 }]
  expect [-100, 0, 100].map(across => stride(bends, across, 1100, 1160)) == [45, 60, 75]
  expect stride(bends, 100, 940, 1000) == 60
  expect stride(bends, 100, 980, 1040) == 70
  expect stride(bends, 100, 1100, 1161) == 77
}

test "the inside isn't understated as it leaves a wheel" {
  // The arc is 29.06 cm, so the inside file walks 19.03 cm in all.
  bends = [Bend { call: 0, side: :right, start: 0, length: 30, radius: 111, degrees: 15 }]
  expect stride(bends, 61, 0, 35) == 20
}
