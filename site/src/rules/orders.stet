// What it means for a march to follow its track. March.new is proved to meet all of this, which is
// written in the tradition's own numbers, and calls none of the code that it judges.
import ./bend { Bend, Side }
import ./drill { Drill }
import ./march { Beat, Gait, March, Pace }
import ./ranks { Ranks }
import ./track { Track }

pub spec fn is_march_of(march: March, track: Track, ranks: Ranks, pace: Pace) -> Bool {
  keeps_pace(march.beats, pace)
    and changes_only_on_command(march.beats, track)
    and ends_in_time(march.beats, track)
    and (every position in 0..track.calls.size { is_answered(march, track, position) })
    and (every bend in march.bends { was_ordered(bend, march.beats, track, ranks) })
    and every unheeded in march.unheeded { unheeded.call < track.calls.size }
}

// How far the middle of the column goes in one step.
pub spec fn ground_gained(gait: Gait, pace: Pace) -> Int {
  if gait == :full { return pace.stride }
  if gait == :short { pace.stride * pace.short_percent / 100 } else { 0 }
}

pub spec fn keeps_pace(beats: [Beat], pace: Pace) -> Bool {
  every step in 1..beats.size {
    beats[step].traveled == beats[step - 1].traveled + ground_gained(beats[step].gait, pace)
  }
}

// The ranks step off on the word itself. Anything else waits for the word and its run-on.
pub spec fn takes_effect_on(track: Track, position: Int) -> Int {
  require 0 <= position < track.calls.size

  call = track.calls[position]
  if call.drill == :step_off { return call.step }
  call.step + track.tradition.rule(call.drill).run_on_steps + 1
}

pub spec fn carries_on(before: Beat, after: Beat) -> Bool {
  after.gait == before.gait
    and after.eyes == before.eyes
    and after.quarter_turns == before.quarter_turns
}

pub spec fn changes_only_on_command(beats: [Beat], track: Track) -> Bool {
  every step in 1..beats.size {
    carries_on(beats[step - 1], beats[step])
      or any position in 0..track.calls.size { takes_effect_on(track, position) == step }
  }
}

// From the step on which the last command takes effect, it lasts 16 steps, or 48 if it hasn't
// halted.
pub spec fn ends_in_time(beats: [Beat], track: Track) -> Bool {
  last = if track.calls.is_empty() { 1 } else { takes_effect_on(track, track.calls.size - 1) }
  beats.last() is some(finish)
    and beats.size == last + (if finish.gait == :halted { 16 } else { 48 })
}

spec fn gait_after(drill: Drill, gait: Gait) -> Gait {
  match drill {
    :step_off | :forward => :full
    :step_short => :short
    :mark_time => :marking
    :halt => :halted
    else => gait
  }
}

pub spec fn obeys(drill: Drill, before: Beat, after: Beat) -> Bool {
  turn = if drill == :right_turn { 1 } else if drill == :left_turn { 3 } else { 0 }
  after.gait == gait_after(drill, before.gait)
    and after.quarter_turns
      == (if turn == 0 { before.quarter_turns } else { (before.quarter_turns + turn) % 4 })
    and match drill {
      :eyes_left => after.eyes == Side.left
      :eyes_right => after.eyes == Side.right
      :eyes_front => after.eyes is none
      else => after.eyes == before.eyes
    }
}

pub spec fn makes_sense(drill: Drill, before: Beat, is_wheeling: Bool) -> Bool {
  match drill {
    :eyes_left | :eyes_right | :eyes_front => true
    :left_turn | :right_turn => before.gait == :halted
    :step_off => before.gait == :halted and before.quarter_turns == 0
    :left_wheel | :right_wheel => before.gait != :halted and not is_wheeling
    else => before.gait != :halted and before.gait != gait_after(drill, before.gait)
  }
}

// A command that makes sense is obeyed on its step. Any other changes nothing, and is pointed out.
pub spec fn is_answered(march: March, track: Track, position: Int) -> Bool {
  require 0 <= position < track.calls.size

  (step, drill) = (takes_effect_on(track, position), track.calls[position].drill)
  if not (1 <= step < march.beats.size) { return false }
  (before, after) = (march.beats[step - 1], march.beats[step])
  is_wheeling = any bend in march.bends {
    bend.call < position and before.traveled < bend.start + bend.length
  }

  is_pointed_out = any unheeded in march.unheeded { unheeded.call == position }
  has_bend = any bend in march.bends { bend.call == position }
  if makes_sense(drill, before, is_wheeling) {
    obeys(drill, before, after)
      and not is_pointed_out
      and has_bend == (drill is :left_wheel | :right_wheel)
  } else {
    carries_on(before, after) and is_pointed_out and not has_bend
  }
}

// The wheel is the one that a command asked for, and begins where the front rank then stood.
pub spec fn was_ordered(bend: Bend, beats: [Beat], track: Track, ranks: Ranks) -> Bool {
  if bend.call >= track.calls.size { return false }
  (step, call) = (takes_effect_on(track, bend.call), track.calls[bend.call])
  1 <= step < beats.size
    and bend.start == beats[step - 1].traveled
    and call.drill == (if bend.side == :left { Drill.left_wheel } else { Drill.right_wheel })
    and bend.is_laid_out_as(call.wheel, ranks)
}
