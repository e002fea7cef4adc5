// Adds, moves and removes a plan's commands, and keeps any pegs and counts in step with them.
import ./pegs { count_on, fresh_anchors, is_on_its_peg }
import ./plan { Anchor, Plan }
import ./retiming { is_laid_around, retimed_around }
import ./track { Call, Step, Track }
import ./vector { Vector }

// Whether a plan has come of an edit that gives this track unpegged, and adds or moves the commands
// in `first..end`. Those are counted where they end up, and the others as the edit left them.
spec fn comes_of(plan: Plan, edited: Track, first: Int, end: Int) -> Bool {
  anchors = plan.anchors else return identical(plan.track, edited)
  is_laid_around(plan.track, edited, first, end) and every i, anchor in anchors {
    anchor.count == count_on(if first <= i < end { plan.track } else { edited }, i)
  }
}

// Whether a command that had a peg has it still, at its new position, and one that had none is on
// any that it has been given.
spec fn keeps_its_peg(before: Plan, from: Size, after: Plan, to: Size) -> Bool {
  if before.peg_of(from) is none {
    is_on_its_peg(after, to)
  } else {
    identical(after.peg_of(to), before.peg_of(from))
  }
}

fn pegs_in(plan: Plan) -> List<Vector?> {
  List.filled_by(plan.track.calls.size, position => plan.peg_of(position))
}

// The pegged route wouldn't fit on the track.
pub data TooLong {}

// Puts in a track on which the commands in `first..end` have been added or moved by hand, and
// re-times it if the plan is pegged.
fn set_track(edit plan: Plan, take track: Track, kept: [Vector?], first: Size, end: Size) {
  var edited = Plan { ..plan, track, anchors: none }
  if plan.is_pegged() {
    noted = fresh_anchors(edited, kept)
    edited.track = retimed_around(Plan { ..edited, anchors: noted }, first, end)
      else fail TooLong {}

    // Re-timing can move the route, so the new pegs go in last.
    planted = fresh_anchors(edited, kept)
    edited.anchors = List.filled_by(kept.size, i => {
      if first <= i < end { planted[i] } else { Anchor { ..planted[i], count: noted[i].count } }
    })
  }

  plan = edited
}

// Adds a command as Track.add does, and returns its position.
pub fn add_call(edit plan: Plan, call: Call) -> Size {
  claim plan.is_pegged() == (old plan).is_pegged()
  claim if succeeds {
    comes_of(plan, with_added(old plan.track, call), result, result + 1)
      and is_on_its_peg(plan, result)
  }

  claim every i in 0..(old plan).track.calls.size {
    if succeeds {
      keeps_its_peg(old plan, i, plan, if i < result { i } else { i + 1 })
    }
  }

  var track = copy plan.track, kept = pegs_in(plan)
  position = track.add(call)
  kept.insert(position, none)
  set_track(edit plan, track, kept, position, position + 1)
  position
}

pub fn remove_call(edit plan: Plan, position: Size) {
  require position < plan.track.calls.size
  claim plan.is_pegged() == (old plan).is_pegged()
  claim if succeeds { comes_of(plan, with_removed(old plan.track, position), 0, 0) }
  claim every i in 0..plan.track.calls.size {
    if succeeds {
      keeps_its_peg(old plan, if i < position { i } else { i + 1 }, plan, i)
    }
  }

  var track = copy plan.track, kept = pegs_in(plan)
  _ = track.remove(position)
  _ = kept.remove(position)
  set_track(edit plan, track, kept, 0, 0)
}

// Moves a command toward a step, and returns its new position. If it stays where it is, nothing is
// noted afresh.
pub fn move_call(edit plan: Plan, position: Size, step: Step) -> Size {
  require position < plan.track.calls.size
  claim plan.is_pegged() == (old plan).is_pegged()
  claim if succeeds and not identical(plan, old plan) {
    with_moved(old plan.track, position, step) is some(edited)
      and comes_of(plan, edited, result, result + 1)
      and is_on_its_peg(plan, result)
  }

  claim every other in 0..plan.track.calls.size - 1 {
    if succeeds {
      (from, to) = (other + Int(other >= position), other + Int(other >= result))
      keeps_its_peg(old plan, from, plan, to)
    }
  }

  var track = copy plan.track, kept = pegs_in(plan)
  landed = track.move(position, step)
  if track.calls[landed].step == plan.track.calls[position].step { return position }
  _ = kept.remove(position)
  kept.insert(landed, none)
  set_track(edit plan, track, kept, landed, landed + 1)
  landed
}

// The same for a command and all those after it.
pub fn shift_calls(edit plan: Plan, position: Size, step: Step) {
  require position < plan.track.calls.size
  spec size = old plan.track.calls.size
  claim plan.is_pegged() == (old plan).is_pegged()
  claim if not identical(plan, old plan) {
    comes_of(plan, with_shifted(old plan.track, position, step), position, size)
      and every i in position..plan.track.calls.size { is_on_its_peg(plan, i) }
  }

  claim every i in 0..position { keeps_its_peg(old plan, i, plan, i) }

  var track = copy plan.track
  track.shift_by_pairs(position, step)
  if track.calls[position].step == plan.track.calls[position].step { return }
  kept = List.filled_by(track.calls.size, i => if i < position { plan.peg_of(i) } else { none })
  set_track(edit plan, track, kept, position, kept.size)
}

// What each of those edits does to a track that isn't pegged.
spec fn with_added(track: Track, call: Call) -> Track {
  var edited = track
  _ = edited.add(call) catch _ { return track }
  edited
}

spec fn with_removed(track: Track, position: Size) -> Track {
  require position < track.calls.size

  var edited = track
  _ = edited.remove(position)
  edited
}

fn with_moved(track: Track, position: Size, step: Step) -> Track? {
  require position < track.calls.size

  var edited = track
  _ = edited.move(position, step)
  edited
}

spec fn with_shifted(track: Track, position: Size, step: Step) -> Track {
  require position < track.calls.size

  var edited = track
  edited.shift_by_pairs(position, step)
  edited
}

pub fn cleared(plan: Plan) -> Plan {
  Plan { ..plan, track: Track(plan.track.tradition), anchors: plan.anchors.map(_ => []) }
}
