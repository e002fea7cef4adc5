// The time that the ranks wait for a command which doesn't come on the move.
import ./orders { takes_effect_on }
import ./plan { Plan }
import ./rehearsal { Rehearsal }
import ./spots { comes_on_the_move }
import ./track { NoRoom, Step, Track, last_step }

pub type Seconds = Int where 1 <= it <= 600

// Whether this many seconds have passed by this step, since the word before or since step 0.
spec fn have_passed(plan: Plan, position: Size, seconds: Int, step: Int) -> Bool {
  require position < plan.track.calls.size

  from = if position == 0 { 0 } else { plan.track.calls[position - 1].step }
  (step - from) * 60 >= seconds * plan.pace.cadence
}

// A command's wait in whole seconds, if it has one.
pub fn wait_of(rehearsal: Rehearsal, position: Size) -> Int? {
  spec track = rehearsal.plan.track
  claim (result is not none)
    == (position < track.calls.size
      and rehearsal.march.beats[takes_effect_on(track, position) - 1].gait is :halted | :marking)
  claim if result is some(seconds) {
    have_passed(rehearsal.plan, position, seconds, track.calls[position].step)
      and not have_passed(rehearsal.plan, position, seconds + 1, track.calls[position].step)
  }

  plan = rehearsal.plan
  call = try plan.track.calls.get(position)
  if comes_on_the_move(plan, rehearsal.march, position) { return none }
  plan.pace.seconds(call.step - plan.track.word_before(position))
}

// The plan with a command's wait set. If it's pegged it needs no re-timing, since the later
// commands keep their counts, and nobody gains ground in the steps that are added or taken away.
pub fn with_wait(plan: Plan, position: Size, seconds: Seconds) -> Plan {
  require position < plan.track.calls.size

  // The wait is never shorter than was asked.
  claim if succeeds {
    have_passed(plan, position, seconds, result.track.calls[position].step)
  }

  // No earlier step would have done, and it's refused only if none would.
  claim every step in 1..=last_step {
    if have_passed(plan, position, seconds, step) and plan.track.could_shift_to(position, step) {
      succeeds and result.track.calls[position].step <= step
    }
  }

  claim if succeeds {
    identical(result, Plan { ..plan, track: result.track, anchors: result.anchors })
      and result.track.is_shift_of(plan.track, position)
      and result.is_pegged() == plan.is_pegged()
  }

  // Every peg stays, and only this command's count is noted afresh.
  claim if succeeds and plan.anchors is some(before) and result.anchors is some(after) {
    calls = result.track.calls
    count = calls[position].step - (if position == 0 { 0 } else { calls[position - 1].step })
    every i, anchor in after {
      identical(anchor.peg, before[i].peg)
        and anchor.count == (if i == position { count } else { before[i].count })
    }
  }

  from = plan.track.word_before(position)
  wanted = Step.of(from + (seconds * plan.pace.cadence).ceil_div(60)) else fail NoRoom {}
  var track = copy plan.track, anchors = copy plan.anchors
  track.shift_to_at_least(position, wanted)
  if edit anchors is some(noted) { noted[position].count = track.calls[position].step - from }
  Plan { ..plan, track, anchors }
}
