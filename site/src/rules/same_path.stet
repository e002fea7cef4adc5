// Why setting a wait changes nobody's path or finishing spot. Nothing here is run.
import ./march { March }
import ./orders { carries_on, ground_gained, is_answered, takes_effect_on }
import ./plan
import ./rehearsal { Rehearsal }
import ./waits { Seconds, wait_of, with_wait }

// The two differ only in that a command which has a wait has moved, and the later ones with it.
spec fn differ_by_a_wait(before: Rehearsal, after: Rehearsal, position: Size) -> Bool {
  position < before.plan.track.calls.size
    and before.march.beats[step_after(before, position + 1) - 1].gait is :halted | :marking
    and after.plan.track.is_shift_of(before.plan.track, position)
    and identical(after.plan.ranks, before.plan.ranks)
    and after.plan.pace == before.plan.pace
}

// The step on which the last of this many commands takes effect.
spec fn step_after(rehearsal: Rehearsal, commands: Int) -> Int {
  require 0 <= commands <= rehearsal.plan.track.calls.size

  if commands == 0 { 0 } else { takes_effect_on(rehearsal.plan.track, commands - 1) }
}

// Whether each wheel that the first commands order in one march is in the other too.
spec fn has_wheels_of(march: March, other: March, commands: Int) -> Bool {
  every bend in other.bends {
    if bend.call < commands { march.bends.has(bend) }
  }
}

// The same wheels begin at the same points of the route, and the column ends just as far along it,
// turned the same way.
pub proof fn a_wait_changes_no_path(
  before: Rehearsal,
  after: Rehearsal,
  position: Size,
  seconds: Seconds,
) {
  require wait_of(before, position) is not none
  require with_wait(before.plan, position, seconds) returns plan and identical(after.plan, plan)
  claim every bend in before.march.bends { after.march.bends.has(bend) }
  claim every bend in after.march.bends { before.march.bends.has(bend) }
  claim after.march.finish() == before.march.finish()

  commands = before.plan.track.calls.size
  marches_agree(before, after, position, commands)
  goes_steadily(before, commands, before.march.last_step())
  goes_steadily(after, commands, after.march.last_step())
}

proof fn marches_agree(before: Rehearsal, after: Rehearsal, position: Size, commands: Size) {
  require differ_by_a_wait(before, after, position), commands <= before.plan.track.calls.size
  claim after.march.beats[step_after(after, commands)]
    == before.march.beats[step_after(before, commands)]
  claim has_wheels_of(after.march, before.march, commands)
  claim has_wheels_of(before.march, after.march, commands)

  if commands == 0 { return }
  marches_agree(before, after, position, commands - 1)
  goes_steadily(before, commands - 1, step_after(before, commands) - 1)
  goes_steadily(after, commands - 1, step_after(after, commands) - 1)

  // The command comes as many steps after the last in both, unless it's the one that waits. Then
  // no ground is gained in between.
  spec gait = before.march.beats[step_after(before, commands - 1)].gait
  prove ground_gained(gait, before.plan.pace) == 0
    or step_after(after, commands) - step_after(after, commands - 1)
      == step_after(before, commands) - step_after(before, commands - 1)
  prove after.march.beats[step_after(after, commands) - 1]
    == before.march.beats[step_after(before, commands) - 1]
  orders_the_same_wheel(before, after, commands - 1)
  orders_the_same_wheel(after, before, commands - 1)
}

// A command that finds both marches in the same state wheels in both or in neither.
proof fn orders_the_same_wheel(one: Rehearsal, other: Rehearsal, call: Size) {
  require call < one.plan.track.calls.size, call < other.plan.track.calls.size
  require one.plan.track.calls[call].drill == other.plan.track.calls[call].drill
  require one.plan.track.calls[call].wheel == other.plan.track.calls[call].wheel
  require identical(one.plan.ranks, other.plan.ranks)
  require has_wheels_of(one.march, other.march, call), has_wheels_of(other.march, one.march, call)
  require one.march.beats[step_after(one, call + 1) - 1]
    == other.march.beats[step_after(other, call + 1) - 1]
  claim has_wheels_of(other.march, one.march, call + 1)

  prove is_answered(one.march, one.plan.track, call)
    and is_answered(other.march, other.plan.track, call)

  spec traveled = one.march.beats[step_after(one, call + 1) - 1].traveled
  prove (any bend in one.march.bends { bend.call < call and traveled < bend.start + bend.length })
    == (any bend in other.march.bends { bend.call < call and traveled < bend.start + bend.length })
}

// Until the next command takes effect, the ranks gain the same ground on every step.
proof fn goes_steadily(rehearsal: Rehearsal, commands: Size, step: Int) {
  require commands <= rehearsal.plan.track.calls.size
  require step_after(rehearsal, commands) <= step < rehearsal.march.beats.size
  require commands == rehearsal.plan.track.calls.size or step < step_after(rehearsal, commands + 1)

  spec from = step_after(rehearsal, commands)
  spec first = rehearsal.march.beats[from]
  claim carries_on(first, rehearsal.march.beats[step])
  claim rehearsal.march.beats[step].traveled
    == first.traveled + (step - from) * ground_gained(first.gait, rehearsal.plan.pace)

  if step == step_after(rehearsal, commands) { return }
  goes_steadily(rehearsal, commands, step - 1)

  // The commands take effect in their order, so none does on this step.
  prove every i in 0..commands { takes_effect_on(rehearsal.plan.track, i) < step }
  prove every i in commands..rehearsal.plan.track.calls.size {
    takes_effect_on(rehearsal.plan.track, i) > step
  }
}
