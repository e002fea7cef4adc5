// Pegs a route to the ground. Lengths are in centimeters.
import ./bend { middle_radius }
import ./drill { Drill }
import ./march { March, first_step_of }
import ./plan { Anchor, Plan }
import ./ranks { Ranks }
import ./rehearsal { Rehearsal }
import ./retiming { is_laid_around, retimed_around }
import ./route { Pose, Route }
import ./track { Call, Step, Track, Wheel }
import ./vector { Vector }

// Sines and cosines aren't exact, so two lengths that are this close count as the same.
pub const hair = 0.000_001

// A command whose spot is further than this from its peg has missed it.
const leeway = 150.0

// A command's spot, given where the front rank stands on the step before it takes effect. A wheel's
// is its corner, where the straights into and out of it would cross.
pub fn spot_from(front: Pose, drill: Drill, wheel: Wheel, ranks: Ranks) -> Vector {
  if not drill.is_wheel() { return front.spot }
  half_angle = F64(min(wheel.degrees, 90)).to_radians() / 2.0
  front.ahead(F64(middle_radius(wheel, ranks)) * half_angle.tan()).spot
}

fn spot_of(plan: Plan, march: March, route: Route, position: Size) -> Vector {
  call = plan.track.calls[position]
  before = march.beats[first_step_of(call, plan.track) - 1]
  spot_from(route.pose_at(F64(before.traveled)), call.drill, call.wheel, plan.ranks)
}

// Whether the ranks gained ground on the step before the command takes effect.
pub fn comes_on_the_move(plan: Plan, march: March, position: Size) -> Bool {
  before = first_step_of(plan.track.calls[position], plan.track) - 1
  march.beats[before].traveled > march.beats[before - 1].traveled
}

fn is_obeyed_on_the_move(plan: Plan, march: March, position: Size) -> Bool {
  march.objection_to(position) is none and comes_on_the_move(plan, march, position)
}

// The steps from the word before, or from step 0.
spec fn count_on(track: Track, position: Int) -> Int {
  require 0 <= position < track.calls.size

  track.calls[position].step - (if position == 0 { 0 } else { track.calls[position - 1].step })
}

// Whether a plan has come of an edit that gives this track unpegged, and adds or moves the commands
// in `first..end`. Those are counted where they end up, and the others as the edit left them.
spec fn comes_of(plan: Plan, edited: Track, first: Int, end: Int) -> Bool {
  anchors = plan.anchors else return identical(plan.track, edited)
  is_laid_around(plan.track, edited, first, end) and every i, anchor in anchors {
    anchor.count == count_on(if first <= i < end { plan.track } else { edited }, i)
  }
}

// Whether a command's peg, if it has one, is on its very spot.
spec fn is_on_its_peg(plan: Plan, position: Size) -> Bool {
  plan.peg_of(position) is none or identical(plan.peg_of(position), marched_spot(plan, position))
}

fn marched_spot(plan: Plan, position: Size) -> Vector? {
  if position >= plan.track.calls.size { return none }
  march = March(plan.track, plan.ranks, plan.pace)
  spot_of(plan, march, Route(plan.square.start_pose(), march.bends), position)
}

// Each function here that plants a peg claims that its command is on it.
pub proof fn a_new_peg_is_not_missed(rehearsal: Rehearsal, position: Size) {
  require is_on_its_peg(rehearsal.plan, position)
  claim not misses_its_peg(rehearsal, position)
}

// Whether a command that had a peg has it still, at its new position, and one that had none is on
// any that it has been given.
spec fn keeps_its_peg(before: Plan, from: Size, after: Plan, to: Size) -> Bool {
  if before.peg_of(from) is none {
    is_on_its_peg(after, to)
  } else {
    identical(after.peg_of(to), before.peg_of(from))
  }
}

pub fn pegged(plan: Plan) -> Plan {
  claim identical(result, Plan { ..plan, anchors: result.anchors })
  claim result.anchors is some(anchors) and every i, anchor in anchors {
    anchor.count == count_on(plan.track, i) and is_on_its_peg(result, i)
  }

  Plan { ..plan, anchors: fresh_anchors(plan, List.filled(plan.track.calls.size, none)) }
}

// Notes every count, and pegs each command that comes on the move, unless it has a peg to keep.
fn fresh_anchors(plan: Plan, kept: [Vector?]) -> List<Anchor> {
  require kept.size == plan.track.calls.size

  march = March(plan.track, plan.ranks, plan.pace)
  route = Route(plan.square.start_pose(), march.bends)
  calls = plan.track.calls
  List.filled_by(calls.size, position => Anchor {
    count: calls[position].step - plan.track.word_before(position),
    peg: if kept[position] is none and is_obeyed_on_the_move(plan, march, position) {
      spot_of(plan, march, route, position)
    } else {
      kept[position]
    },
  })
}

fn pegs_in(plan: Plan) -> List<Vector?> {
  List.filled_by(plan.track.calls.size, position => plan.peg_of(position))
}

// The pegged route wouldn't fit on the track.
pub data TooLong {}

// Puts in a track on which the commands in `first..end` have been added or moved by hand, and
// re-times it if the plan is pegged.
fn set_track(edit plan: Plan, take track: Track, kept: [Vector?], first: Size, end: Size) {
  var edited = Plan { ..plan, track, anchors: none }
  if plan.is_pegged() {
    noted = fresh_anchors(edited, kept)
    edited.track = retimed_around(Plan { ..edited, anchors: noted }, first, end)
      else fail TooLong {}

    // Re-timing can move the route, so the new pegs go in last.
    planted = fresh_anchors(edited, kept)
    edited.anchors = List.filled_by(kept.size, i => {
      if first <= i < end { planted[i] } else { Anchor { ..planted[i], count: noted[i].count } }
    })
  }

  plan = edited
}

// Adds a command as Track.add does, and returns its position.
pub fn add_call(edit plan: Plan, call: Call) -> Size {
  claim plan.is_pegged() == (old plan).is_pegged()
  claim if succeeds {
    comes_of(plan, with_added(old plan.track, call), result, result + 1)
      and is_on_its_peg(plan, result)
  }

  claim every i in 0..(old plan).track.calls.size {
    if succeeds {
      keeps_its_peg(old plan, i, plan, if i < result { i } else { i + 1 })
    }
  }

  var track = copy plan.track, kept = pegs_in(plan)
  position = track.add(call)
  kept.insert(position, none)
  set_track(edit plan, track, kept, position, position + 1)
  position
}

pub fn remove_call(edit plan: Plan, position: Size) {
  require position < plan.track.calls.size
  claim plan.is_pegged() == (old plan).is_pegged()
  claim if succeeds { comes_of(plan, with_removed(old plan.track, position), 0, 0) }
  claim every i in 0..plan.track.calls.size {
    if succeeds {
      keeps_its_peg(old plan, if i < position { i } else { i + 1 }, plan, i)
    }
  }

  var track = copy plan.track, kept = pegs_in(plan)
  _ = track.remove(position)
  _ = kept.remove(position)
  set_track(edit plan, track, kept, 0, 0)
}

// Moves a command toward a step, and returns its new position. If it stays where it is, nothing is
// noted afresh.
pub fn move_call(edit plan: Plan, position: Size, step: Step) -> Size {
  require position < plan.track.calls.size
  claim plan.is_pegged() == (old plan).is_pegged()
  claim if succeeds and not identical(plan, old plan) {
    with_moved(old plan.track, position, step) is some(edited)
      and comes_of(plan, edited, result, result + 1)
      and is_on_its_peg(plan, result)
  }

  claim every other in 0..plan.track.calls.size - 1 {
    if succeeds {
      (from, to) = (other + Int(other >= position), other + Int(other >= result))
      keeps_its_peg(old plan, from, plan, to)
    }
  }

  var track = copy plan.track, kept = pegs_in(plan)
  landed = track.move(position, step)
  if track.calls[landed].step == plan.track.calls[position].step { return position }
  _ = kept.remove(position)
  kept.insert(landed, none)
  set_track(edit plan, track, kept, landed, landed + 1)
  landed
}

// The same for a command and all those after it.
pub fn shift_calls(edit plan: Plan, position: Size, step: Step) {
  require position < plan.track.calls.size
  spec size = old plan.track.calls.size
  claim plan.is_pegged() == (old plan).is_pegged()
  claim if not identical(plan, old plan) {
    comes_of(plan, with_shifted(old plan.track, position, step), position, size)
      and every i in position..plan.track.calls.size { is_on_its_peg(plan, i) }
  }

  claim every i in 0..position { keeps_its_peg(old plan, i, plan, i) }

  var track = copy plan.track
  track.shift_by_pairs(position, step)
  if track.calls[position].step == plan.track.calls[position].step { return }
  kept = List.filled_by(track.calls.size, i => if i < position { plan.peg_of(i) } else { none })
  set_track(edit plan, track, kept, position, kept.size)
}

// What each of those edits does to a track that isn't pegged.
spec fn with_added(track: Track, call: Call) -> Track {
  var edited = track
  _ = edited.add(call) catch _ { return track }
  edited
}

spec fn with_removed(track: Track, position: Size) -> Track {
  require position < track.calls.size

  var edited = track
  _ = edited.remove(position)
  edited
}

fn with_moved(track: Track, position: Size, step: Step) -> Track? {
  require position < track.calls.size

  var edited = track
  _ = edited.move(position, step)
  edited
}

spec fn with_shifted(track: Track, position: Size, step: Step) -> Track {
  require position < track.calls.size

  var edited = track
  edited.shift_by_pairs(position, step)
  edited
}

pub fn cleared(plan: Plan) -> Plan {
  Plan { ..plan, track: Track(plan.track.tradition), anchors: plan.anchors.map(_ => []) }
}

// A command that's obeyed, but with its spot this far from its peg.
pub data Miss { key call: Size, distance: F64 }

// Whether a command is obeyed with its spot over 1.5 m from its peg.
pub spec fn misses_its_peg(rehearsal: Rehearsal, position: Size) -> Bool {
  (plan, march) = (rehearsal.plan, rehearsal.march)
  position < plan.track.calls.size
    and plan.peg_of(position) is some(peg)
    and (every unheeded in march.unheeded { unheeded.call != position })
    and (spot_of(plan, march, rehearsal.route, position) - peg).length() > 150.000_001
}

pub fn misses_of(rehearsal: Rehearsal) -> List<Miss> {
  claim every position in 0..rehearsal.plan.track.calls.size {
    misses_its_peg(rehearsal, position) == any miss in result { miss.call == position }
  }

  // Each is listed once.
  claim every i in 1..result.size { result[i - 1].call < result[i].call }

  (plan, march) = (rehearsal.plan, rehearsal.march)
  var misses = List<Miss>()
  for position in 0..plan.track.calls.size {
    invariant every miss in misses {
      miss.call < position and misses_its_peg(rehearsal, miss.call)
    }

    invariant every done in 0..position {
      if misses_its_peg(rehearsal, done) {
        any miss in misses { miss.call == done }
      }
    }

    peg = plan.peg_of(position) else continue
    if march.objection_to(position) is not none { continue }
    distance = (spot_of(plan, march, rehearsal.route, position) - peg).length()
    if distance > leeway + hair { misses.push(Miss { call: position, distance }) }
  }

  misses
}
