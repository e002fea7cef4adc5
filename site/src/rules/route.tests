import ./march { March }
import ./ranks { Ranks }
import ./rehearsal { Rehearsal }
import ./samples { Shape, Turn, easy_pace, plan_of, threes, track_of }
import ./square { Bearing }

const heading_east = Pose { spot: Vector {}, bearing: 90.0 }

fn is_at(pose: Pose, x: F64, y: F64) -> Bool { (pose.spot - Vector { x, y }).length() < 1.0 }

test "a left wheel from the east ends heading north, with the right file on the outside" {
  // They go 300 cm, then 628 cm round a circle of 4 m, and then 392 cm more.
  march = March(track_of([(5, :step_off), (9, :left_wheel), (25, :halt)]), threes(), easy_pace)
  route = Route(heading_east, march.bends)
  finish = [0, 2, 4].map(member => route.locate(march.station(threes(), member, march.last_step())))
  expect is_at(finish[0], 600.0, -792.0)
  expect is_at(finish[1], 800.0, -792.0)
  expect is_at(finish[2], 700.0, -672.0)
  expect finish.all(pose => pose.bearing.abs() < 1e-9)
}

fn parade(shape: Shape, turns: [Turn]) -> (Ranks, March) {
  plan = plan_of(shape, turns)
  (plan.ranks, March(plan.track, plan.ranks, plan.pace))
}

test "on the ground, every rank stays straight, square and evenly spaced" (
  shape: Shape,
  turns: [Turn; 3],
) {
  (ranks, march) = parade(shape, turns)
  route = Route(heading_east, march.bends)
  for step in 0..=march.last_step() {
    for member in 0..ranks.members.size {
      if ranks.file_of(member) == 0 { continue }
      left = route.locate(march.station(ranks, member - 1, step))
      gap = route.locate(march.station(ranks, member, step)).spot - left.spot
      expect gap.length().is_near(F64(shape.interval), 1e-6)
      expect (gap.bearing() - left.bearing).to_radians().sin().is_near(1.0, 1e-9)
    }
  }
}

// The ground that someone covers in a step, measured in many short straight pieces.
fn paced_out(route: Route, from: Station, advance: Int) -> F64 {
  var length = 0.0, last = route.locate(from).spot
  for piece in 1..=30 {
    spot = route.locate(from, further: F64(advance * piece) / 30.0).spot
    length += (spot - last).length()
    last = spot
  }

  length
}

test "a stride is the ground that's covered" (shape: Shape, turns: [Turn; 3], who: u8) {
  (ranks, march) = parade(shape, turns)
  route = Route(heading_east, march.bends)
  member = Int(who) % ranks.members.size
  for step in 1..=march.last_step() {
    advance = march.beats[step].traveled - march.beats[step - 1].traveled
    covered = paced_out(route, march.station(ranks, member, step - 1), advance)

    // A stride is rounded up once for each wheel that it's in, and so is a wheel's length.
    error = F64(march.stride(ranks, member, step)) - covered
    expect -0.01 < error < 3.0
  }
}

test "in the preview, everyone follows in the path of the one ahead" (
  shape: Shape,
  turns: [Turn; 3],
) {
  rehearsal = Rehearsal(plan_of(shape, turns))

  // The pace is steady from step 5, so the rank ahead was here this many steps ago.
  lag = F64(shape.distance) / F64(shape.stride)
  for step in 12..=rehearsal.march.last_step() {
    (now, then) = (rehearsal.figures(F64(step)), rehearsal.figures(F64(step) - lag))
    for member in shape.files..now.size {
      ahead = then[member - shape.files]
      expect (now[member].spot - ahead.spot).length() < 1e-6
      expect now[member].facing.is_near(ahead.facing, 1e-6)
    }
  }
}

// Where the middle of the column is after each centimeter, found by walking the route and turning
// a little at a time. It uses none of the route's geometry.
fn walked(rehearsal: Rehearsal) -> List<Pose> {
  square = rehearsal.plan.square
  var x = F64(square.start.x), y = F64(square.start.y), bearing = F64(square.bearing).to_radians()
  var poses = List<Pose>()
  for along in 0..=rehearsal.march.finish().traveled {
    poses.push(Pose { spot: Vector { x, y }, bearing: bearing.to_degrees() })
    var turn = 0.0
    for bend in rehearsal.march.bends {
      if along < bend.start { break }
      still_to_turn = F64(bend.degrees).to_radians() - F64(along - bend.start) / F64(bend.radius)
      angle = still_to_turn.clamp(0.0, 1.0 / F64(bend.radius))
      turn += if bend.side == :right { angle } else { -angle }
    }

    x += (bearing + turn / 2.0).sin()
    y -= (bearing + turn / 2.0).cos()
    bearing += turn
  }

  poses
}

test "everyone stands where walking the route would put them" (
  shape: Shape,
  turns: [Turn; 3],
  bearing: Bearing,
) {
  var plan = plan_of(shape, turns)
  plan.square.bearing = bearing
  rehearsal = Rehearsal(plan)
  middle = walked(rehearsal)
  for step, beat in rehearsal.march.beats {
    for member, figure in rehearsal.figures(F64(step)) {
      along = beat.traveled - member / shape.files * shape.distance
      (pose, behind) = (middle[max(along, 0)], F64(max(-along, 0)))
      right = F64(member % shape.files * shape.interval - (shape.files - 1) * shape.interval / 2)
      (sine, cosine) = (pose.bearing.to_radians().sin(), pose.bearing.to_radians().cos())
      spot = pose.spot
        + Vector { x: right * cosine - behind * sine, y: right * sine + behind * cosine }
      expect (figure.spot - spot).length() < 0.1 and figure.facing.is_near(pose.bearing, 1e-6)
      expect (rehearsal.pose(member, step).spot - spot).length() < 0.1
    }
  }
}
