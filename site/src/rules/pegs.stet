// Pegs a route to the ground. Lengths are in centimeters.
import ./bend { middle_radius }
import ./drill { Drill }
import ./march { March, first_step_of }
import ./plan { Anchor, Plan }
import ./ranks { Ranks }
import ./rehearsal { Rehearsal }
import ./route { Pose, Route }
import ./track { Call, Step, Track, Wheel }
import ./vector { Vector }

// Sines and cosines aren't exact, so two lengths that are this close count as the same.
pub const hair = 0.000_001

// A command whose spot is further than this from its peg has missed it.
const leeway = 150.0

// A command's spot, given where the front rank stands on the step before it takes effect. A wheel's
// is its corner, where the straights into and out of it would cross.
pub fn spot_from(front: Pose, drill: Drill, wheel: Wheel, ranks: Ranks) -> Vector {
  if not drill.is_wheel() { return front.spot }
  half_angle = F64(min(wheel.degrees, 90)).to_radians() / 2.0
  front.ahead(F64(middle_radius(wheel, ranks)) * half_angle.tan()).spot
}

fn spot_of(plan: Plan, march: March, route: Route, position: Size) -> Vector {
  call = plan.track.calls[position]
  before = march.beats[first_step_of(call, plan.track) - 1]
  spot_from(route.pose_at(F64(before.traveled)), call.drill, call.wheel, plan.ranks)
}

// Whether the ranks gained ground on the step before the command takes effect.
pub fn comes_on_the_move(plan: Plan, march: March, position: Size) -> Bool {
  before = first_step_of(plan.track.calls[position], plan.track) - 1
  march.beats[before].traveled > march.beats[before - 1].traveled
}

fn is_obeyed_on_the_move(plan: Plan, march: March, position: Size) -> Bool {
  march.objection_to(position) is none and comes_on_the_move(plan, march, position)
}

// Whether it's pegged, and each count is the steps from the word before, or from step 0.
spec fn is_freshly_counted(plan: Plan) -> Bool {
  calls = plan.track.calls
  plan.anchors is some(anchors) and every i, anchor in anchors {
    calls[i].step == anchor.count + (if i == 0 { 0 } else { calls[i - 1].step })
  }
}

// Whether a command that had a peg has it still, at its new position.
spec fn keeps_its_peg(before: Plan, from: Size, after: Plan, to: Size) -> Bool {
  before.peg_of(from) is none or identical(after.peg_of(to), before.peg_of(from))
}

pub fn pegged(plan: Plan) -> Plan {
  claim identical(result, Plan { ..plan, anchors: result.anchors })
  claim is_freshly_counted(result)

  Plan { ..plan, anchors: fresh_anchors(plan, List.filled(plan.track.calls.size, none)) }
}

// Notes every count, and pegs each command that comes on the move, unless it has a peg to keep.
fn fresh_anchors(plan: Plan, kept: [Vector?]) -> List<Anchor> {
  require kept.size == plan.track.calls.size

  march = March(plan.track, plan.ranks, plan.pace)
  route = Route(plan.square.start_pose(), march.bends)
  calls = plan.track.calls
  List.filled_by(calls.size, position => Anchor {
    count: calls[position].step - (if position == 0 { 0 } else { calls[position - 1].step }),
    peg: if kept[position] is none and is_obeyed_on_the_move(plan, march, position) {
      spot_of(plan, march, route, position)
    } else {
      kept[position]
    },
  })
}

fn pegs_in(plan: Plan) -> List<Vector?> {
  List.filled_by(plan.track.calls.size, position => plan.peg_of(position))
}

// Puts in a track that has been edited by hand. If the plan is pegged, it has yet to be re-timed.
fn set_track(edit plan: Plan, take track: Track, kept: [Vector?]) {
  was_pegged = plan.is_pegged()
  plan.anchors = none
  plan.track = track
  if was_pegged { plan.anchors = fresh_anchors(plan, kept) }
}

// Adds a command as Track.add does, and returns its position.
pub fn add_call(edit plan: Plan, call: Call) -> Size {
  claim plan.is_pegged() == (old plan).is_pegged()
  claim if succeeds and plan.is_pegged() { is_freshly_counted(plan) }
  claim every i in 0..(old plan).track.calls.size {
    if succeeds {
      keeps_its_peg(old plan, i, plan, if i < result { i } else { i + 1 })
    }
  }

  var track = copy plan.track, kept = pegs_in(plan)
  position = track.add(call)
  kept.insert(position, none)
  set_track(edit plan, track, kept)
  position
}

pub fn remove_call(edit plan: Plan, position: Size) {
  require position < plan.track.calls.size
  claim plan.is_pegged() == (old plan).is_pegged()
  claim if plan.is_pegged() { is_freshly_counted(plan) }
  claim every i in 0..plan.track.calls.size {
    keeps_its_peg(old plan, if i < position { i } else { i + 1 }, plan, i)
  }

  var track = copy plan.track, kept = pegs_in(plan)
  _ = track.remove(position)
  _ = kept.remove(position)
  set_track(edit plan, track, kept)
}

// Moves a command toward a step, and returns its new position. If it stays where it is, nothing is
// noted afresh.
pub fn move_call(edit plan: Plan, position: Size, step: Step) -> Size {
  require position < plan.track.calls.size
  claim plan.is_pegged() == (old plan).is_pegged()
  claim if plan.is_pegged() { identical(plan, old plan) or is_freshly_counted(plan) }
  claim every other in 0..plan.track.calls.size - 1 {
    (from, to) = (other + Int(other >= position), other + Int(other >= result))
    keeps_its_peg(old plan, from, plan, to)
  }

  var track = copy plan.track, kept = pegs_in(plan)
  landed = track.move(position, step)
  if track.calls[landed].step == plan.track.calls[position].step { return position }
  _ = kept.remove(position)
  kept.insert(landed, none)
  set_track(edit plan, track, kept)
  landed
}

// The same for a command and all those after it.
pub fn shift_calls(edit plan: Plan, position: Size, step: Step) {
  require position < plan.track.calls.size
  claim plan.is_pegged() == (old plan).is_pegged()
  claim if plan.is_pegged() { identical(plan, old plan) or is_freshly_counted(plan) }
  claim every i in 0..position { keeps_its_peg(old plan, i, plan, i) }

  var track = copy plan.track
  track.shift_from(position, step)
  if track.calls[position].step == plan.track.calls[position].step { return }
  kept = List.filled_by(track.calls.size, i => if i < position { plan.peg_of(i) } else { none })
  set_track(edit plan, track, kept)
}

pub fn cleared(take plan: Plan) -> Plan {
  set_track(edit plan, Track(plan.track.tradition), [])
  plan
}

// A command that's obeyed, but with its spot this far from its peg.
pub data Miss { key call: Size, distance: F64 }

// Whether a command is obeyed with its spot over 1.5 m from its peg.
pub spec fn misses_its_peg(rehearsal: Rehearsal, position: Size) -> Bool {
  (plan, march) = (rehearsal.plan, rehearsal.march)
  position < plan.track.calls.size
    and plan.peg_of(position) is some(peg)
    and (every unheeded in march.unheeded { unheeded.call != position })
    and (spot_of(plan, march, rehearsal.route, position) - peg).length() > 150.000_001
}

pub fn misses_of(rehearsal: Rehearsal) -> List<Miss> {
  claim every position in 0..rehearsal.plan.track.calls.size {
    misses_its_peg(rehearsal, position) == any miss in result { miss.call == position }
  }

  // Each is listed once.
  claim every i in 1..result.size { result[i - 1].call < result[i].call }

  (plan, march) = (rehearsal.plan, rehearsal.march)
  var misses = List<Miss>()
  for position in 0..plan.track.calls.size {
    invariant every miss in misses {
      miss.call < position and misses_its_peg(rehearsal, miss.call)
    }

    invariant every done in 0..position {
      if misses_its_peg(rehearsal, done) {
        any miss in misses { miss.call == done }
      }
    }

    peg = plan.peg_of(position) else continue
    if march.objection_to(position) is not none { continue }
    distance = (spot_of(plan, march, rehearsal.route, position) - peg).length()
    if distance > leeway + hair { misses.push(Miss { call: position, distance }) }
  }

  misses
}
