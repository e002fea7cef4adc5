import ./bend { Bend }
import ./example
import ./march { Percent, Stride }
import ./misses { misses_of }
import ./pegs { pegged }
import ./rehearsal { Rehearsal }
import ./samples { Shape, left_wheel, open_ground, pegged_corner, steps_of }
import ./square { Bearing }
import ./track { Call }
import ./track_edits { TooLong, add_call, move_call, remove_call, shift_calls }
import ./tradition { Footing, Rule, RunOnSteps, WarningSteps }

fn retimed_steps(plan: Plan) -> List<Int>? {
  steps_of((try retimed(plan, plan.track.tradition)).track)
}

fn at_stride(plan: Plan, stride: Stride) -> Plan {
  Plan { ..plan, pace: Pace { ..plan.pace, stride } }
}

fn with_peg(take plan: Plan, position: Size, x: F64, y: F64) -> Plan {
  plan.move_peg(position, Vector { x, y })
  plan
}

test "the example keeps to its pegs at any stride" {
  plan = pegged(example.memorial_parade())
  expect retimed_steps(plan) == [5, 9, 25, 35, 49, 69, 84, 91, 97]
  expect retimed_steps(at_stride(plan, 54)) == [5, 11, 29, 41, 57, 81, 98, 105, 111]
  expect retimed_steps(at_stride(plan, 75)) == [5, 9, 21, 31, 43, 61, 72, 79, 85]
}

test "of two steps that tie, the earlier is taken, whichever way the parade faces" {
  // The peg is 1440 cm on, and at the new stride the halt could come at 1408 cm or 1472.
  var plan = at_stride(open_ground(9, [(5, :step_off), (27, :halt)]), 60)
  for bearing in 0..360 {
    plan.square.bearing = bearing
    expect retimed_steps(at_stride(pegged(plan), 32)) == [5, 47]
  }
}

test "a command that first moves away from its peg waits for the wheel to bring it round" {
  plan = pegged(open_ground(9, [(5, :step_off), (61, :halt)], [left_wheel(9, 180, 1000)]))
  expect retimed_steps(with_peg(plan, 2, 3000.0, 2780.0)) == [5, 9, 99]
}

test "a peg that's behind the ranks is given the first step that has room" {
  expect retimed_steps(with_peg(pegged_corner(), 2, 6754.0, 9000.0)) == [5, 25, 29, 35]
}

test "a route is refused if a count or a peg would take a command off the end of the track" {
  counted = pegged(open_ground(9, [(5, :step_off), (25, :halt), (1999, :left_turn)]))
  expect retimed_steps(at_stride(counted, 54)) is none
  expect retimed_steps(at_stride(counted, 75)) == [5, 21, 1995]

  far = pegged(open_ground(9, [(5, :step_off), (1999, :halt)]))
  expect retimed_steps(far) == [5, 1999] and retimed_steps(at_stride(far, 63)) is none
}

test "a peg that a file has put absurdly far away doesn't hang the search" {
  (x, y) = (each(-1.0e300, 0.0, 1.0e9, 1.0e18, 1.0e308), each(-1.0e308, 0.0, 1.0e12))
  expect (retimed_steps(with_peg(pegged_corner(), 1, x, y))?.size else 4) == 4
}

// Everything but the commands that has a say in their steps.
data Setting {
  shape: Shape,
  short_percent: Percent,
  bearing: Bearing,
  east: u8,
  rules: [(Footing, WarningSteps, RunOnSteps); 3],
}

// Any drill can be drawn, but wheels and changes of pace come most often.
data Placing { drill: u8, wait: u8, wheel: Wheel }

fn Setting.tradition(self) -> Tradition {
  var tradition = example.blank_parade().track.tradition
  for i, drill in Drill.all {
    (footing, warning_steps, run_on_steps) = @rules[i % 3]
    rule = Rule { warning: "", word: "", footing, warning_steps, run_on_steps }
    tradition = tradition.with_rule(drill, rule)
  }

  tradition
}

// The tradition is left for re-timing to bring in. The parade only turns a little, as it would.
fn Setting.applied_to(self, take plan: Plan) -> Plan {
  plan.pace = Pace { cadence: 100, stride: @shape.stride, short_percent: @short_percent }
  (plan.ranks.files, plan.ranks.interval) = (@shape.files, @shape.interval)
  plan.square.bearing = if @bearing < 300 { 80 + @bearing % 20 } else { @bearing }
  plan.square.start.x = 5000 + Int(@east) * 2
  plan
}

fn drawn_plan(setting: Setting, placings: [Placing]) -> Plan {
  likely = [Drill.left_wheel, :right_wheel, :step_short, :forward, :eyes_left, :step_off]
  var plan = setting.applied_to(open_ground(9, [(5, :step_off)]))
  plan.track = plan.track.under(setting.tradition())
  for placing in placings {
    pick = Int(placing.drill) % 30
    drill = if pick < 18 { likely[pick % 6] } else { Drill.all[pick - 18] }
    after = plan.track.calls[plan.track.calls.size - 1].step
    plan.track.append(drill, placing.wheel, after + Int(placing.wait) % 30)
  }

  pegged(plan)
}

// Edits leave pegs on commands that are no longer obeyed, or no longer come on the move.
type Edit = add(Drill, u8) | remove(u8) | move(u8, u8) | shift(u8, u8)

fn edited(take plan: Plan, edits: [Edit]) -> Plan {
  for change in edits {
    size = plan.track.calls.size
    {
      match change {
        :add(drill, step) => _ = add_call(edit plan, Call { step: Int(step) / 2 + 1, drill })
        :remove(which) => remove_call(edit plan, Int(which) % size)
        :move(which, step) => _ = move_call(edit plan, Int(which) % size, Int(step) + 1)
        :shift(which, step) => shift_calls(edit plan, Int(which) % size, Int(step) + 1)
      }
    } catch TooLong(_) {
      continue
    }
  }

  plan
}

// Where the straights into and out of a wheel cross, if it begins here.
fn slow_corner(entry: Pose, call: Call, ranks: Ranks) -> Vector {
  wheel = Wheel { ..call.wheel, degrees: min(call.wheel.degrees, 90) }
  bend = Bend(0, if call.drill == :left_wheel { :left } else { :right }, 0, wheel, ranks)
  exit = Route(entry, [bend]).pose_at(F64(bend.length))
  (way_in, way_out) = (entry.ahead(1.0).spot - entry.spot, exit.ahead(1.0).spot - exit.spot)
  apart = exit.spot - entry.spot
  entry.ahead(
    (apart.x * way_out.y - apart.y * way_out.x) / (way_in.x * way_out.y - way_in.y * way_out.x)
  ).spot
}

// Re-times as README.md says under "Pegging", by trying every step for each command. It gives up
// near the end of the track.
fn slow_steps(plan: Plan, tradition: Tradition, just_moved: Size? = none) -> List<Int>? {
  horizon = 1900
  var track = Track(tradition), last_word = 0
  for position, call in plan.track.calls {
    // A command that changes nothing keeps the march going.
    var lengthened = copy track
    _ = lengthened.add(Call { step: last_step, drill: :eyes_front })
    march = March(lengthened, plan.ranks, plan.pace)
    route = Route(plan.square.start_pose(), march.bends)
    var open = List<Int>(), gaps = List<(Int, F64)>()
    for step in last_word + 1..=horizon {
      if not track.has_room(call.drill, step) { continue }
      open.push(step)
      peg = plan.peg_of(position) else continue
      before = if call.drill == :step_off {
        step - 1
      } else {
        step + tradition.rule(call.drill).run_on_steps
      }

      beat = march.beats[before]
      is_obeyed = match call.drill {
        :step_off | :left_turn | :right_turn => false
        :left_wheel | :right_wheel => march.bends.all(bend => bend.end() <= beat.traveled)
        :step_short => beat.gait != :short
        :forward => beat.gait != :full
        else => true
      }

      if not is_obeyed or beat.traveled == march.beats[before - 1].traveled { continue }
      front = route.pose_at(F64(beat.traveled))
      spot = if call.drill.is_wheel() { slow_corner(front, call, plan.ranks) } else { front.spot }
      gaps.push((step, (spot - peg).length()))
    }

    count = (plan.anchors else [])[position].count
    last_word = if just_moved == position {
      try open.first_where(step => step >= call.step)
    } else if gaps.map(it => it.1).min() is some(least) {
      (try gaps.first_where(it => it.1 < least + 0.000_001)).0
    } else {
      try open.first_where(step => step >= last_word + count)
    }

    if last_word > horizon - 2 { return none }
    _ = track.add(Call { ..call, step: last_word })
  }

  steps_of(track)
}

test "re-timing agrees with trying every step" (
  first: Setting,
  placings: [Placing; 7],
  edits: [Edit; 3],
  next: Setting,
) {
  set_time_limit(180s)
  plan = next.applied_to(edited(drawn_plan(first, placings), edits))
  expected = slow_steps(plan, next.tradition()) else return
  expect retimed(plan, next.tradition())?.track.calls.map(call => Int(call.step)) == expected
}

test "moving a command agrees with trying every step" (
  setting: Setting,
  placings: [Placing; 7],
  edits: [Edit; 2],
  which: u8,
  step: u8,
) {
  set_time_limit(180s)
  var plan = edited(drawn_plan(setting, placings), edits)
  from = Int(which) % plan.track.calls.size
  var track = copy plan.track
  to = track.move(from, Int(step) + 1)
  if track == plan.track { return }

  // The others go by the pegs that they had, or else by what ticking the box would now note.
  var noted = pegged(Plan { ..plan, track, anchors: none })
  var had = List.filled_by(track.calls.size, i => plan.peg_of(i))
  _ = had.remove(from)
  had.insert(to, none)
  if edit noted.anchors is some(anchors) {
    for i, peg in had {
      if peg is not none { anchors[i].peg = peg }
    }
  }

  expected = slow_steps(noted, track.tradition, just_moved: to) else return
  expect move_call(edit plan, from, Int(step) + 1) == to
  expect steps_of(plan.track) == expected
  expect plan.peg_of(to) == pegged(plan).peg_of(to)
}

test "a later command that's given its first peg is on it, once those between are re-timed" {
  // Forward makes sense once they step short, and the wheel then comes 8 steps later.
  var plan =
    pegged(open_ground(9, [(5, :step_off), (25, :left_wheel), (29, :forward), (55, :halt)]))
  _ = add_call(edit plan, Call { step: 9, drill: :step_short })
  expect steps_of(plan.track) == [5, 9, 33, 37, 65]
  expect plan.peg_of(3) is not none and misses_of(Rehearsal(plan)) == []
}

test "going through other settings and back restores every step" (
  first: Setting,
  placings: [Placing; 12],
  edits: [Edit; 3],
  others: [Setting; 3],
) {
  ticked = drawn_plan(first, placings)
  expect retimed(ticked, first.tradition()) == ticked
  for before in [ticked, edited(ticked, edits)] {
    var plan = before
    for other in others {
      plan = retimed(other.applied_to(plan), other.tradition()) else continue
    }

    expect retimed(first.applied_to(plan), first.tradition()) == before
  }
}

test "no edit plants a peg that's missed" (
  setting: Setting,
  placings: [Placing; 9],
  edits: [Edit; 12],
) {
  set_time_limit(180s)
  var plan = drawn_plan(setting, placings)
  for change in edits {
    if plan.track.calls.is_empty() { return }
    standing = (plan.anchors else []).map(anchor => anchor.peg)
    plan = edited(plan, [change])
    expect misses_of(Rehearsal(plan)).all(miss => standing.has(plan.peg_of(miss.call)))
    expect retimed(plan, plan.track.tradition) == plan
  }
}
