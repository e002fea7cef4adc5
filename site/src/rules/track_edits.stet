// Adds, moves and removes a plan's commands, and keeps any pegs and counts in step with them.
import ./pegs { count_on, fresh_anchors, is_on_its_peg }
import ./plan { Anchor, Plan }
import ./retiming { Placed, is_laid_around, retimed_around }
import ./track { Call, Step, Track }
import ./vector { Vector }

// Whether a plan has this edited track: just as it is if unpegged, and otherwise re-timed around
// the placed commands. Those are counted where they end up, and the others as the edit left them.
spec fn has_edited_track(plan: Plan, edited: Track, placed: Placed) -> Bool {
  anchors = plan.anchors else return identical(plan.track, edited)
  is_laid_around(plan.track, edited, placed) and every i, anchor in anchors {
    anchor.count == count_on(if placed.has(i) { plan.track } else { edited }, i)
  }
}

// Whether a command that had a peg has it still, at its new position, and one that had none is on
// any that it has been given.
spec fn keeps_its_peg(before: Plan, from: Size, after: Plan, to: Size) -> Bool {
  if before.peg_of(from) is none {
    is_on_its_peg(after, to)
  } else {
    identical(after.peg_of(to), before.peg_of(from))
  }
}

fn pegs_in(plan: Plan) -> List<Vector?> {
  List.filled_by(plan.track.calls.size, position => plan.peg_of(position))
}

// The pegged route wouldn't fit on the track.
pub data TooLong {}

// Puts in an edited track, and re-times it if the plan is pegged. `kept` has the pegs that stay, by
// their commands' new positions.
fn set_track(edit plan: Plan, take track: Track, kept: [Vector?], placed: Placed) {
  var edited = Plan { ..plan, track, anchors: none }
  if plan.is_pegged() {
    noted = fresh_anchors(edited, kept)
    edited.track = retimed_around(Plan { ..edited, anchors: noted }, placed) else fail TooLong {}

    // Re-timing can move the route, so the new pegs go in last.
    planted = fresh_anchors(edited, kept)
    edited.anchors = List.filled_by(kept.size, i => {
      if placed.has(i) { planted[i] } else { Anchor { ..planted[i], count: noted[i].count } }
    })
  }

  plan = edited
}

// Adds a command as Track.add does, and returns its position.
pub fn add_call(edit plan: Plan, call: Call) -> Size {
  claim plan.is_pegged() == (old plan).is_pegged()
  claim if succeeds {
    has_edited_track(plan, with_added(old plan.track, call), :only(result))
      and is_on_its_peg(plan, result)
  }

  claim every i in 0..(old plan).track.calls.size {
    if succeeds {
      keeps_its_peg(old plan, i, plan, if i < result { i } else { i + 1 })
    }
  }

  var track = copy plan.track, kept = pegs_in(plan)
  position = track.add(call)
  kept.insert(position, none)
  set_track(edit plan, track, kept, :only(position))
  position
}

pub fn remove_call(edit plan: Plan, position: Size) {
  require position < plan.track.calls.size
  claim plan.is_pegged() == (old plan).is_pegged()
  claim if succeeds {
    has_edited_track(plan, with_removed(old plan.track, position), :nothing)
  }

  claim every i in 0..plan.track.calls.size {
    if succeeds {
      keeps_its_peg(old plan, if i < position { i } else { i + 1 }, plan, i)
    }
  }

  var track = copy plan.track, kept = pegs_in(plan)
  _ = track.remove(position)
  _ = kept.remove(position)
  set_track(edit plan, track, kept, :nothing)
}

// Moves a command toward a step, and returns its new position. If it stays where it is, nothing is
// noted afresh.
pub fn move_call(edit plan: Plan, position: Size, step: Step) -> Size {
  require position < plan.track.calls.size
  claim plan.is_pegged() == (old plan).is_pegged()
  claim if succeeds and not identical(plan, old plan) {
    has_edited_track(plan, with_moved(old plan.track, position, step), :only(result))
      and is_on_its_peg(plan, result)
  }

  claim every other in 0..plan.track.calls.size - 1 {
    if succeeds {
      (from, to) = (other + Int(other >= position), other + Int(other >= result))
      keeps_its_peg(old plan, from, plan, to)
    }
  }

  var track = copy plan.track, kept = pegs_in(plan)
  landed = track.move(position, step)
  if track.calls[landed].step == plan.track.calls[position].step { return position }
  _ = kept.remove(position)
  kept.insert(landed, none)
  set_track(edit plan, track, kept, :only(landed))
  landed
}

// The same for a command and all those after it.
pub fn shift_calls(edit plan: Plan, position: Size, step: Step) {
  require position < plan.track.calls.size
  claim plan.is_pegged() == (old plan).is_pegged()
  claim if not identical(plan, old plan) {
    has_edited_track(plan, with_shifted(old plan.track, position, step), :all_from(position))
      and every i in position..plan.track.calls.size { is_on_its_peg(plan, i) }
  }

  claim every i in 0..position { keeps_its_peg(old plan, i, plan, i) }

  var track = copy plan.track
  track.shift_by_pairs(position, step)
  if track.calls[position].step == plan.track.calls[position].step { return }
  kept = List.filled_by(track.calls.size, i => if i < position { plan.peg_of(i) } else { none })
  set_track(edit plan, track, kept, :all_from(position))
}

// What each of those edits does to a track that isn't pegged.
spec fn with_added(track: Track, call: Call) -> Track {
  var edited = track
  _ = edited.add(call) catch _ { return track }
  edited
}

spec fn with_removed(track: Track, position: Size) -> Track {
  require position < track.calls.size

  var edited = track
  _ = edited.remove(position)
  edited
}

// This too is only for claims. It can't be a spec function, since Track.move isn't proved to
// return.
fn with_moved(track: Track, position: Size, step: Step) -> Track {
  require position < track.calls.size

  var edited = track
  _ = edited.move(position, step)
  edited
}

spec fn with_shifted(track: Track, position: Size, step: Step) -> Track {
  require position < track.calls.size

  var edited = track
  edited.shift_by_pairs(position, step)
  edited
}

pub fn cleared(plan: Plan) -> Plan {
  Plan { ..plan, track: Track(plan.track.tradition), anchors: plan.anchors.map(_ => []) }
}
