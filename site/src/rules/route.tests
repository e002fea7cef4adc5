import ./march { March, Pace, Stride }
import ./ranks { Files, Member, Ranks, Spacing }
import ./samples { easy_pace, threes, track_of }
import ./track { Call, Wheel }

const heading_east = Pose { spot: Vector {}, bearing: 90.0 }

fn is_at(pose: Pose, x: F64, y: F64) -> Bool { (pose.spot - Vector { x, y }).length() < 1.0 }

test "a left wheel from the east ends heading north, with the right file on the outside" {
  // They go 300 cm, then 628 cm round a circle of 4 m, and then 392 cm more.
  march = March(track_of([(5, :step_off), (9, :left_wheel), (25, :halt)]), threes(), easy_pace)
  route = Route(heading_east, march.bends)
  finish = [0, 2, 4].map(member => route.locate(march.station(threes(), member, march.last_step())))
  expect is_at(finish[0], 600.0, -792.0)
  expect is_at(finish[1], 800.0, -792.0)
  expect is_at(finish[2], 700.0, -672.0)
  expect finish.all(pose => pose.bearing.abs() < 1e-9)
}

data Shape { files: Files, interval: Spacing, distance: Spacing, stride: Stride }
data Turn { is_left: Bool, wait: u8, wheel: Wheel }

// The wheels come close together, so that a column is often in two at once.
fn parade(shape: Shape, turns: [Turn]) -> (Ranks, March) {
  members = List.filled(shape.files * 3, Member { name: "" })
  ranks = Ranks { members, files: shape.files, interval: shape.interval, distance: shape.distance }
  var track = track_of([(5, :step_off)]), step = 5
  for turn in turns {
    step += Int(turn.wait) % 24
    _ = track.add(Call {
      step,
      drill: if turn.is_left { :left_wheel } else { :right_wheel },
      wheel: turn.wheel,
    })
  }

  (ranks, March(track, ranks, Pace { cadence: 100, stride: shape.stride }))
}

test "on the ground, every rank stays straight, square and evenly spaced" (
  shape: Shape,
  turns: [Turn; 3],
) {
  (ranks, march) = parade(shape, turns)
  route = Route(heading_east, march.bends)
  for step in 0..=march.last_step() {
    for member in 0..ranks.members.size {
      if ranks.file_of(member) == 0 { continue }
      left = route.locate(march.station(ranks, member - 1, step))
      gap = route.locate(march.station(ranks, member, step)).spot - left.spot
      expect gap.length().is_near(F64(shape.interval), 1e-6)
      expect (gap.bearing() - left.bearing).to_radians().sin().is_near(1.0, 1e-9)
    }
  }
}

// The ground that someone covers in a step, measured in many short straight pieces.
fn paced_out(route: Route, from: Station, advance: Int) -> F64 {
  var length = 0.0, last = route.locate(from).spot
  for piece in 1..=30 {
    spot = route.locate(from, further: F64(advance * piece) / 30.0).spot
    length += (spot - last).length()
    last = spot
  }

  length
}

test "a stride is the ground that's covered" (shape: Shape, turns: [Turn; 3], who: u8) {
  (ranks, march) = parade(shape, turns)
  route = Route(heading_east, march.bends)
  member = Int(who) % ranks.members.size
  for step in 1..=march.last_step() {
    advance = march.beats[step].traveled - march.beats[step - 1].traveled
    covered = paced_out(route, march.station(ranks, member, step - 1), advance)

    // A stride is rounded up once for each wheel that it's in, and so is a wheel's length.
    error = F64(march.stride(ranks, member, step)) - covered
    expect -0.01 < error < 3.0
  }
}
