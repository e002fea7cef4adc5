// A wheel as it lies along the route, and what it does to a stride. Lengths are in centimeters.
import math { pi }
import ./ranks { Ranks }
import ./track { Wheel }

pub table Side | sign: Int {
  left         | -1
  right        | 1
}

pub type Positive = Int where it > 0

// `start` and `length` are measured along the middle of the column, and so is `radius`. `call` is
// the position on the track of the command that ordered it.
pub data Bend { call: Size, side: Side, start: Int, length: Size, radius: Positive, degrees: Int }

// Whether this is the wheel that was asked for: its inside file has the radius that was set, and
// its length is its arc, rounded up. Pi is between 3.14159 and 3.14160.
pub spec fn Bend.is_laid_out_as(self, wheel: Wheel, ranks: Ranks) -> Bool {
  @degrees == wheel.degrees
    and @radius
      == wheel.inside_radius + (min(ranks.files, ranks.members.size) - 1) * ranks.interval / 2
    and @length * 18_000_000 >= @radius * @degrees * 314_159
    and (@length - 1) * 18_000_000 <= @radius * @degrees * 314_160
}

pub fn middle_radius(wheel: Wheel, ranks: Ranks) -> Int { wheel.inside_radius + ranks.width() / 2 }

pub fn Bend.new(call: Size, side: Side, start: Int, wheel: Wheel, ranks: Ranks) -> Bend {
  claim result.start == start
  claim result.call == call and result.side == side
  claim result.is_laid_out_as(wheel, ranks)

  // The whole column stays outside the wheel's center, so nobody has to step backward.
  claim every member in 0..ranks.members.size {
    result.radius + result.outward(ranks.station(member, 0).across) > 0
  }

  radius = middle_radius(wheel, ranks)
  length = (F64(radius) * F64(wheel.degrees) * pi / 180.0).ceil().to_int_clamped(0, 10_000)
  Bend { call, side, start, length, radius, degrees: wheel.degrees }
}

pub fn Bend.end(self) -> Int { @start + @length }

// How far someone has turned by this point in the bend, in degrees and rounded down.
pub fn Bend.degrees_at(self, along: Int) -> Int {
  require @start <= along < @end()

  (F64(along - @start) / F64(@radius)).to_degrees().floor().to_int()
    else panic("it's a few degrees")
}

// How much further from the wheel's center a file is than the middle of the column.
pub fn Bend.outward(self, across: Int) -> Int {
  claim result == (if @side == :left { across } else { -across })

  -@side.sign * across
}

// How much of the route between these two points is in the bend. Its length was rounded up, so the
// last centimeter is partly straight, and the inside files get no discount for it.
fn Bend.overlap(self, across: Int, from: Int, to: Int) -> Int {
  end = if @outward(across) < 0 { @end() - 1 } else { @end() }
  max(0, min(to, end) - max(from, @start))
}

// How much further a file walks than the middle does, while the middle covers this much of the
// bend. It's negative on the inside, and is rounded up so that no long stride can hide.
fn Bend.extra(self, across: Int, covered: Int) -> Int {
  // Arcs through the same angle are in proportion to their radii.
  spec arc = covered * (@radius + @outward(across))
  claim (covered + result - 1) * @radius < arc <= (covered + result) * @radius
  claim if covered > 0 and @radius_at(across) > 0 { covered + result > 0 }

  (covered * @outward(across)).ceil_div(@radius)
}

// How far from the wheel's center someone in this file walks.
pub spec fn Bend.radius_at(self, across: Int) -> Int {
  if @side == :left { @radius + across } else { @radius - across }
}

// Whether any of the route between these two points is in the bend.
pub spec fn Bend.touches(self, from: Int, to: Int) -> Bool {
  @start < to and from < @start + @length
}

// What the bend adds to a stride, in whole centimeters.
spec fn Bend.gain(self, across: Int, from: Int, to: Int) -> Int {
  curved = if @radius_at(across) < @radius { @length - 1 } else { @length }
  covered = max(0, min(to, @start + curved) - max(from, @start))
  (covered * (@radius_at(across) - @radius)).ceil_div(@radius)
}

// Each wheel is over before the next begins.
pub spec fn never_overlap(bends: [Bend]) -> Bool {
  every later in 0..bends.size {
    every earlier in 0..later {
      bends[earlier].start + bends[earlier].length <= bends[later].start
    }
  }
}

// The stride that takes someone in this file from one point of the route to another.
pub fn stride(bends: [Bend], across: Int, from: Int, to: Int) -> Int {
  claim result == to - from + bends.sum(bend => bend.gain(across, from, to))

  // On the straight, and in the middle of the column, it's just the distance along the route.
  claim if across == 0 or every bend in bends { not bend.touches(from, to) } { result == to - from }

  // Within a wheel it's in proportion to the file's radius, rounded up.
  claim every bend in bends {
    if never_overlap(bends) and bend.start <= from <= to < bend.start + bend.length {
      (result - 1) * bend.radius < (to - from) * bend.radius_at(across) <= result * bend.radius
    }
  }

  // However many wheels a stride touches, it's never backward, and it's only nothing on the spot.
  claim if from == to { result == 0 }
  claim if from < to
      and never_overlap(bends)
      and every bend in bends { bend.radius_at(across) > 0 } {
    result > 0
  }

  var length = to - from
  for i, bend in bends {
    invariant length == to - from + bends[..i].sum(done => done.gain(across, from, to))

    // A stride that's all in one wheel is changed by no other.
    invariant every k, only in bends {
      if never_overlap(bends) and only.start <= from <= to < only.start + only.length {
        length == to - from + (if k < i { only.extra(across, to - from) } else { 0 })
      }
    }

    // A wheel takes less off a stride than the part of it that's in that wheel.
    invariant if from < to
        and never_overlap(bends)
        and every other in bends { other.radius_at(across) > 0 } {
      length > 0 and length >= to - (if i == 0 { from } else { max(from, bends[i - 1].end()) })
    }

    if bend.start < to and from < bend.end() {
      length += bend.extra(across, bend.overlap(across, from, to))
    }
  }

  length
}

test "the outside of a wheel strides longer, and the inside shorter" {
  bends = [Bend { call: 0, side: :left, start: 1000, length: 629, radius: 400, degrees: 90 }]
  expect [-100, 0, 100].map(across => stride(bends, across, 1100, 1160)) == [45, 60, 75]
  expect stride(bends, 100, 940, 1000) == 60
  expect stride(bends, 100, 980, 1040) == 70
  expect stride(bends, 100, 1100, 1161) == 77
}

test "the inside isn't understated as it leaves a wheel" {
  // The arc is 29.06 cm, so the inside file walks 19.03 cm in all.
  bends = [Bend { call: 0, side: :right, start: 0, length: 30, radius: 111, degrees: 15 }]
  expect stride(bends, 61, 0, 35) == 20
}
