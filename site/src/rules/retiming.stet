// Finds the steps on which a pegged route's commands have to be called.
import ./drill { Drill }
import ./march { March, Pace, delay_of, first_step_of }
import ./plan { Anchor, Plan }
import ./ranks { Ranks }
import ./route { Pose, Route }
import ./spots { hair, spot_from }
import ./track { Call, Step, Track, Wheel, could_follow, last_step }
import ./tradition { Tradition }
import ./vector { Vector }

// Which commands an edit has just added or moved by hand.
pub type Placed = nothing | only(position: Size) | all_from(position: Size)

pub fn Placed.has(self, position: Int) -> Bool {
  claim result
    == ((self is :only(one) and position == one)
      or (self is :all_from(first) and position >= first))

  match self {
    :nothing => false
    :only(one) => position == one
    :all_from(first) => position >= first
  }
}

// Re-timing is given only these, so it can't depend on the old steps. A command has a step here
// only if it has just been put there by hand.
data UntimedCall { drill: Drill, wheel: Wheel, anchor: Anchor, placed_on: Step? }

// The plan under these rules, with its commands on the steps that their pegs and counts call for.
// It's none if they wouldn't fit on the track.
pub fn retimed(plan: Plan, tradition: Tradition) -> Plan? {
  require plan.is_pegged()

  // Only the track changes. Being a Track, it has each command on its foot, with room for its
  // warning.
  claim if result is some(timed) {
    identical(timed, Plan { ..plan, track: timed.track })
      and identical(timed.track.tradition, tradition)
      and have_the_same_commands(timed.track, plan.track)
  }

  claim if result is some(timed) and plan.anchors is some(anchors) {
    every i, anchor in anchors {
      if anchor.peg is none { follows_by(timed.track.calls, tradition, i, anchor.count) }
    }
  }

  untimed = untimed_calls(plan, :nothing)
  track = try lay_out(untimed, tradition, plan.ranks, plan.pace, plan.square.start_pose())
  Plan { ..plan, track }
}

// The re-timed track. The placed commands keep their steps if the ones before them leave room.
pub fn retimed_around(plan: Plan, placed: Placed) -> Track? {
  require plan.is_pegged()
  claim if result is some(track) { is_laid_around(track, plan.track, placed) }

  untimed = untimed_calls(plan, placed)
  lay_out(untimed, plan.track.tradition, plan.ranks, plan.pace, plan.square.start_pose())
}

// Whether these are an edited track's commands, and the placed ones have the steps that they
// have there, or the first later ones that suit them.
pub spec fn is_laid_around(track: Track, edited: Track, placed: Placed) -> Bool {
  identical(track.tradition, edited.tradition)
    and have_the_same_commands(track, edited)
    and every i, call in edited.calls {
      if placed.has(i) {
        has_first_room_from(track.calls, track.tradition, i, call.step)
      }
    }
}

// The same commands in the same order, on whatever steps.
spec fn have_the_same_commands(a: Track, b: Track) -> Bool {
  a.calls.size == b.calls.size and every i, call in a.calls {
    call.drill == b.calls[i].drill and call.wheel == b.calls[i].wheel
  }
}

// Whether a command follows the word before by this count, or as little more as it needs.
spec fn follows_by(calls: [Call], tradition: Tradition, position: Int, count: Int) -> Bool {
  require 0 <= position < calls.size

  word_before = if position == 0 { 0 } else { calls[position - 1].step }
  has_first_room_from(calls, tradition, position, word_before + count)
}

// Whether a command is on this step, or the first later one that's on its foot and has room.
spec fn has_first_room_from(calls: [Call], tradition: Tradition, position: Int, from: Int) -> Bool {
  require 0 <= position < calls.size

  ahead = if position == 0 { none } else { some(calls[position - 1]) }
  calls[position].step >= from and every step in from..calls[position].step {
    not could_follow(tradition, ahead, calls[position].drill, step)
  }
}

// Wherever other settings have left the commands, going back to the first settings gives the same
// track as they did before.
pub proof fn changing_back_restores(plan: Plan, meanwhile: Track, tradition: Tradition) {
  require plan.is_pegged(), have_the_same_commands(meanwhile, plan.track)
  claim identical(retimed(Plan { ..plan, track: meanwhile }, tradition), retimed(plan, tradition))
}

fn untimed_calls(plan: Plan, placed: Placed) -> List<UntimedCall> {
  anchors = plan.anchors else panic("the route is pegged")
  calls = plan.track.calls
  List.filled_by(calls.size, i => {
    placed_on = if placed.has(i) { some(calls[i].step) } else { none }
    UntimedCall { drill: calls[i].drill, wheel: calls[i].wheel, anchor: anchors[i], placed_on }
  })
}

spec fn are_timed_from(calls: [Call], untimed: [UntimedCall], tradition: Tradition) -> Bool {
  calls.size == untimed.size and every i, command in untimed {
    calls[i].drill == command.drill
      and calls[i].wheel == command.wheel
      and if command.placed_on is some(step) {
        has_first_room_from(calls, tradition, i, step)
      } else {
        command.anchor.peg is not none or follows_by(calls, tradition, i, command.anchor.count)
      }
  }
}

fn lay_out(
  untimed: [UntimedCall],
  tradition: Tradition,
  ranks: Ranks,
  pace: Pace,
  start: Pose,
) -> Track? {
  claim if result is some(laid) {
    identical(laid.tradition, tradition) and are_timed_from(laid.calls, untimed, tradition)
  }

  var track = Track(tradition), march = March.formed_up(), route = Route(start, [])
  for position, command in untimed {
    invariant are_timed_from(track.calls, untimed[..position], tradition)

    wanted: Int = if command.placed_on is some(step) {
      step
    } else if command.anchor.peg is some(peg) and march.would_obey_on_the_move(command.drill) {
      nearest_step(command, peg, track, march, route, ranks, pace)
    } else {
      track.word_before(position) + command.anchor.count
    }

    track.append(command.drill, command.wheel, wanted) catch _ { return none }
    march.carry_on_until(first_step_of(track.calls[position], track), pace)
    march.obey(position, track.calls[position], ranks, pace)
    if march.bends.last() is some(bend) and bend.call == position { route.add(bend) }
  }

  track
}

// The step that brings the next command's spot nearest its peg, or the earlier of two that tie. If
// that's beyond the end of the track, this gives some step that is.
fn nearest_step(
  command: UntimedCall,
  peg: Vector,
  track: Track,
  march: March,
  route: Route,
  ranks: Ranks,
  pace: Pace,
) -> Int {
  var step = 0, nearest = 0, least_gap = F64.infinity(), gap_on_the_straight = F64.infinity()
  while nearest <= last_step {
    step = track.first_room_from(command.drill, step + 1)
    traveled = march.traveled_by(step + delay_of(command.drill, track.tradition) - 1, pace)
    is_wheeling = march.is_wheeling_at(traveled)
    if is_wheeling and command.drill.is_wheel() { continue }

    gap = (
      spot_from(route.pose_at(F64(traveled)), command.drill, command.wheel, ranks) - peg
    ).length()
    if nearest == 0 or gap < least_gap - hair { (nearest, least_gap) = (step, gap) }

    // A wheel can bring them round toward the peg again, but the straight can't.
    if is_wheeling { continue }
    if not (gap < gap_on_the_straight) { break }
    gap_on_the_straight = gap
  }

  nearest
}
