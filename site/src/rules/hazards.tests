import ./drill { Drill }
import ./march { March }
import ./plan { Plan }
import ./ranks { Member }
import ./samples { Shape, Turn, plan_of }
import ./square { Coordinate, Landmark, Point }
import ./track { Call, Wheel }

// Where a member is after each centimeter that the column goes, and the step that it's part of.
fn walk(rehearsal: Rehearsal, member: Size) -> List<(Int, Vector)> {
  beats = rehearsal.march.beats
  var spots: List<(Int, Vector)> = [(0, rehearsal.pose(member, 0).spot)]
  for step in 1..beats.size {
    for traveled in beats[step - 1].traveled + 1..=beats[step].traveled {
      spots.push(
        (step, rehearsal.route.locate(rehearsal.plan.ranks.station(member, traveled)).spot)
      )
    }
  }

  spots
}

fn coordinate(length: F64) -> Coordinate { length.round().to_int_clamped(-50_000, 50_000) }

fn point(spot: Vector) -> Point { Point { x: coordinate(spot.x), y: coordinate(spot.y) } }

// Something small, which is put beside a spot on someone's way.
type Offset = Int where -60 <= it <= 60
data Obstacle { is_slot: Bool, at: u16, east: Offset, south: Offset }

test "whoever meets something on their way is named, and nobody who passes it" (
  shape: Shape,
  turns: [Turn; 2],
  who: u8,
  obstacle: Obstacle,
) {
  var plan = plan_of(shape, turns)
  member = Int(who) % plan.ranks.members.size
  spots = walk(Rehearsal(plan), member)
  near = spots[Int(obstacle.at) * 37 % spots.size].1
    + Vector { x: F64(obstacle.east), y: F64(obstacle.south) }

  plan.square.corners =
    [(-1, -1), (1, -1), (1, 1), (-1, 1)].map(((x, y)) => Point { x: x * 50_000, y: y * 50_000 })
  pole = Landmark { kind: :flagpole, at: point(near), radius: 25 }
  if obstacle.is_slot {
    (east, west) = (coordinate(near.x + 25.0), coordinate(near.x - 25.0))
    for (x, y) in [(west, 50_000), (west, pole.at.y), (east, pole.at.y), (east, 50_000)] {
      plan.square.corners.insert(3, Point { x, y })
    }
  } else {
    plan.square.landmarks.push(pole)
  }

  // A graze of less than 10 cm may go either way, unless it's where they form up or finish.
  var touched: Int? = none, met: Int? = none, run = 0
  for i, (step, spot) in spots {
    is_bad = if obstacle.is_slot { not plan.square.has(spot) } else { pole.blocks(spot) }
    run = if is_bad { run + 1 } else { 0 }
    if is_bad and touched is none { touched = step }
    if is_bad and met is none and (run >= 10 or i == 0 or i == spots.size - 1) { met = step }
  }

  named = Review(Rehearsal(plan)).hazards.first_where(hazard => hazard.members.has(member))
  if met is some(step) { expect named is some(hazard) and hazard.step <= step }
  if touched is none { expect named is none }
}

// The least ground that's ever between a member and the one ahead, along the line that they follow.
fn closest_behind(rehearsal: Rehearsal, member: Size) -> F64 {
  (ranks, route) = (rehearsal.plan.ranks, rehearsal.route)
  var walked: List<F64> = [0.0], last = rehearsal.pose(member, 0).spot
  for traveled in 1..=rehearsal.march.finish().traveled + ranks.distance {
    spot = route.locate(ranks.station(member, traveled)).spot
    walked.push(walked[traveled - 1] + (spot - last).length())
    last = spot
  }

  var closest = F64(ranks.distance)
  for i in ranks.distance..walked.size {
    closest = min(closest, walked[i] - walked[i - ranks.distance])
  }

  closest
}

test "crowding is reported just when someone comes too close to the one ahead" (
  shape: Shape,
  turns: [Turn; 3],
  absent: u8,
  halt: u8,
) {
  var plan = plan_of(shape, turns)
  plan.ranks.members.truncate(2 * shape.files - Int(absent) % (shape.files + 1))
  _ = plan.track.add(Call { step: 9 + Int(halt) % 40, drill: :halt })
  rehearsal = Rehearsal(plan)
  var closest = 200.0
  for member in shape.files..plan.ranks.members.size {
    closest = min(closest, closest_behind(rehearsal, member))
  }

  // The distance is rounded up once for each wheel that it's in, and so is that wheel's length.
  rounding = 2.0 * F64(rehearsal.march.bends.size)
  match Review(rehearsal).squeezes.map(squeeze => squeeze.distance).min() {
    some(reported) => expect reported < 45 and -0.01 < F64(reported) - closest < rounding
    none => expect closest > 45.0 - rounding - 0.01
  }
}

test "a wheel that's cut short gives the angle that the front rank has turned on the ground" (
  shape: Shape,
  turns: [Turn; 2],
  halt: u8,
) {
  var plan = plan_of(shape, turns)
  _ = plan.track.add(Call { step: 9 + Int(halt) % 60, drill: :halt })
  rehearsal = Rehearsal(plan)
  cut_short = Review(rehearsal).cut_short
  last = rehearsal.march.bends.last() else {
    expect cut_short is none
    return
  }

  facing = rehearsal.front(rehearsal.march.last_step()).bearing
  turned = (facing - rehearsal.route.pose_at(F64(last.start)).bearing).abs() + 1e-9
  if turned >= F64(last.degrees) {
    expect cut_short is none
  } else {
    expect cut_short is some(cut)
      and (cut.call, cut.degrees) == (last.call, last.degrees)
      and F64(cut.turned) == turned.floor()
  }
}

// A long column that goes from one tight wheel to the next, mostly to one side, and so often comes
// back on itself. It may step short or mark time on the way.
data Winding { shape: Shape, absent: u8, is_left: Bool, coils: [Coil; 4], last_wait: u8 }
data Coil { side: u8, angle: u8, radius: u8, wait: u8, pace: u8 }

fn winding_plan(winding: Winding) -> Plan {
  var plan = plan_of(winding.shape, [])
  marchers = min(16 * winding.shape.files, 48) - Int(winding.absent) % 12
  plan.ranks.members = List.filled(marchers, Member { name: "" })
  var step = 5
  for coil in winding.coils {
    wheel = Wheel {
      degrees: 180 - Int(coil.angle) % 166,
      inside_radius: 50 + Int(coil.radius) % 150,
    }

    is_left = winding.is_left != (coil.side % 5 == 4)
    drill = if is_left { Drill.left_wheel } else { Drill.right_wheel }
    position = plan.track.add(Call { step: step + Int(coil.wait) % 6, drill, wheel })
    march = March(plan.track, plan.ranks, plan.pace)
    step = march.step_out_of(march.bend_of(position) else break) else break
    if coil.pace % 8 == 7 {
      _ = plan.track.add(Call {
        step,
        drill: if coil.pace % 16 == 7 { :step_short } else { :mark_time },
      })

      step = plan.track.calls[plan.track.add(Call { step: step + 5, drill: :forward })].step
    }
  }

  _ = plan.track.add(Call { step: step + Int(winding.last_wait) % 20, drill: :halt })
  plan
}

// The first step on which any two meet, and all the pairs who do at that moment. This measures
// everyone against everyone else, after each centimeter that the column goes.
fn slow_meeting(rehearsal: Rehearsal) -> (Int, List<(Size, Size)>)? {
  ranks = rehearsal.plan.ranks
  everyone = List.filled_by(ranks.members.size, member => member)

  // Each file's line from the rear rank's start, and how long it is up to each spot.
  var lines = List<List<Vector>>(), ways = List<List<F64>>()
  for across in ranks.file_offsets() {
    line = List.filled_by(ranks.length() + rehearsal.march.finish().traveled + 1, i => {
      rehearsal.route.locate(Station { along: i - ranks.length(), across }).spot
    })

    var way: List<F64> = [0.0]
    for i in 1..line.size { way.push(way[i - 1] + (line[i] - line[i - 1]).length()) }
    lines.push(line)
    ways.push(way)
  }

  for traveled in 0..=rehearsal.march.finish().traveled {
    at = everyone.map(member => ranks.station(member, traveled).along + ranks.length())
    spots = everyone.map(member => lines[member % ranks.files][at[member]])
    var pairs = List<(Size, Size)>()
    for behind in everyone {
      for ahead in 0..behind {
        if (spots[ahead].x - spots[behind].x).abs() >= 45.0 { continue }
        if (spots[ahead] - spots[behind]).length() >= 45.0 { continue }
        way = ways[ahead % ranks.files]
        is_crowding =
          ahead % ranks.files == behind % ranks.files and way[at[ahead]] - way[at[behind]] < 100.0
        if not is_crowding { pairs.push((ahead, behind)) }
      }
    }

    if not pairs.is_empty() {
      return (try rehearsal.march.beats.find_where(beat => beat.traveled >= traveled), pairs)
    }
  }

  none
}

test "the first two who meet are named with their step, and that parade is never ready" (
  winding: Winding,
) {
  set_time_limit(120s)
  var plan = winding_plan(winding)
  plan.square.corners =
    [(-1, -1), (1, -1), (1, 1), (-1, 1)].map(((x, y)) => Point { x: x * 50_000, y: y * 50_000 })
  rehearsal = Rehearsal(plan)
  review = Review(rehearsal)
  if slow_meeting(rehearsal) is some((step, pairs)) {
    expect review.count > 0
    expect review.meeting is some(met) and met.step == step and pairs.has((met.ahead, met.behind))
  } else {
    expect review.meeting is none
  }
}
