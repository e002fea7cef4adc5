// Carries out a track's commands, one step at a time. Lengths are in centimeters.
import ./bend { Bend, Side, never_overlap }
import ./drill { Drill }
import ./orders
import ./ranks { Ranks, Station }
import ./track { Call, Track }
import ./tradition { Tradition }

// The march goes on for this long after its last command, which leaves room to add the next.
const steps_after_halt = 16
const steps_after_march = 48

pub type Cadence = Int where 50 <= it <= 140
pub type Stride = Int where 30 <= it <= 90
pub type Percent = Int where 30 <= it <= 90

// `cadence` is in steps a minute. The middle of the column holds `stride`, even in a wheel.
pub data Pace { cadence: Cadence, stride: Stride, short_percent: Percent = 70 }

pub fn Pace.short_stride(self) -> Int { @stride * @short_percent / 100 }
pub fn Pace.seconds(self, steps: Int) -> Int { steps * 60 / @cadence }

pub table Gait | label: Str {
  halted       | "At the halt"
  full         | "Marching"
  short        | "Stepping short"
  marking      | "Marking time"
}

table advance(gait: Gait, pace: Pace) -> Int {
  :full               | _ => pace.stride
  :short              | _ => pace.short_stride()
  :halted or :marking | _ => 0
}

// The parade as a step lands. `quarter_turns` counts turns on the spot to the right, from 0 to 3.
pub data Beat {
  gait: Gait = :halted,
  traveled: Int = 0,
  eyes: Side? = none,
  quarter_turns: Int = 0,
}

pub table Objection | reason: Str {
  at_halt           | "the ranks are at the halt"
  not_halted        | "the ranks aren't at the halt"
  not_facing_front  | "the ranks have turned away from their front"
  still_wheeling    | "the front rank is still in the last wheel"
  already_so        | "the ranks are doing that already"
}

// A command that made no sense when it came, by its position on the track. The ranks ignore it.
pub data Unheeded { call: Size, objection: Objection }

// `beats[n]` is step n, and `beats[0]` is the parade before the first.
pub type March {
  pub readonly beats: List<Beat>,
  pub readonly bends: List<Bend>,
  pub readonly unheeded: List<Unheeded>,
}
  claim @beats.size >= 1 and @beats[0] == Beat {}
  claim never_overlap(@bends)

// The first step that's taken in the new way. The word to step off falls on that very step.
pub fn first_step_of(call: Call, track: Track) -> Int {
  call.step + delay_of(call.drill, track.tradition)
}

// The steps from a command's word to the one on which it takes effect.
pub fn delay_of(drill: Drill, tradition: Tradition) -> Int {
  if drill == :step_off { 0 } else { tradition.rule(drill).run_on_steps + 1 }
}

fn objection_to(drill: Drill, beat: Beat, is_wheeling: Bool) -> Objection? {
  is_halted = beat.gait == :halted
  match drill {
    :eyes_left | :eyes_right | :eyes_front => none
    :step_off | :left_turn | :right_turn if not is_halted => :not_halted
    :step_off if beat.quarter_turns != 0 => :not_facing_front
    :step_off | :left_turn | :right_turn => none
    _ if is_halted => :at_halt
    :left_wheel | :right_wheel if is_wheeling => :still_wheeling
    :mark_time if beat.gait == :marking => :already_so
    :step_short if beat.gait == :short => :already_so
    :forward if beat.gait == :full => :already_so
    else => none
  }
}

// Whether the front rank still has a wheel to finish, once it has gone this far.
pub fn March.is_wheeling_at(self, traveled: Int) -> Bool {
  @bends.any(bend => traveled < bend.end())
}

// Whether the ranks are gaining ground, and would obey this command once out of any wheel.
pub fn March.would_obey_on_the_move(self, drill: Drill) -> Bool {
  @finish().gait is :full | :short and objection_to(drill, @finish(), false) is none
}

// How far the column will have gone by a later step, if it's given no more commands.
pub fn March.traveled_by(self, step: Int, pace: Pace) -> Int {
  @finish().traveled + (step - @last_step()) * advance(@finish().gait, pace)
}

// Takes the step on which a command comes into effect.
pub fn March.obey(edit self, position: Size, call: Call, ranks: Ranks, pace: Pace) {
  spec before = old @finish()
  spec was_wheeling = any bend in old @bends { before.traveled < bend.start + bend.length }
  spec is_heeded = orders.makes_sense(call.drill, before, was_wheeling)
  claim @beats == old @beats + [@finish()]
  claim @finish().traveled == before.traveled + orders.ground_gained(@finish().gait, pace)
  claim if is_heeded {
    orders.obeys(call.drill, before, @finish()) and @unheeded == old @unheeded
  } else {
    orders.carries_on(before, @finish())
      and @unheeded.last() is some(added)
      and added.call == position
      and @unheeded == old @unheeded + [added]
  }

  claim if is_heeded and call.drill is :left_wheel | :right_wheel {
    @bends.last() is some(added)
      and @bends == old @bends + [added]
      and added.call == position
      and added.start == before.traveled
      and (added.side == :left) == (call.drill == :left_wheel)
      and added.is_laid_out_as(call.wheel, ranks)
  } else {
    @bends == old @bends
  }

  var beat = copy @finish()
  if objection_to(call.drill, beat, @is_wheeling_at(beat.traveled)) is some(objection) {
    @unheeded.push(Unheeded { call: position, objection })
    return @take_step(beat, pace)
  }

  match call.drill {
    :step_off | :forward => beat.gait = :full
    :step_short => beat.gait = :short
    :mark_time => beat.gait = :marking
    :halt => beat.gait = :halted
    :left_wheel => @bends.push(Bend(position, :left, beat.traveled, call.wheel, ranks))
    :right_wheel => @bends.push(Bend(position, :right, beat.traveled, call.wheel, ranks))
    :eyes_left => beat.eyes = :left
    :eyes_right => beat.eyes = :right
    :eyes_front => beat.eyes = none
    :left_turn => beat.quarter_turns = (beat.quarter_turns + 3) % 4
    :right_turn => beat.quarter_turns = (beat.quarter_turns + 1) % 4
  }

  @take_step(beat, pace)
}

fn March.take_step(edit self, beat: Beat, pace: Pace) {
  @beats.push(Beat { ..beat, traveled: beat.traveled + advance(beat.gait, pace) })
}

// Goes on as before, up to the step before this one.
pub fn March.carry_on_until(edit self, step: Int, pace: Pace) {
  claim @beats.size == max(old @beats.size, step) and (old @beats).is_prefix_of(@beats)
  claim @bends == old @bends and @unheeded == old @unheeded
  claim every taken in old @beats.size..@beats.size {
    orders.carries_on(@beats[taken - 1], @beats[taken])
      and @beats[taken].traveled
        == @beats[taken - 1].traveled + orders.ground_gained(@beats[taken].gait, pace)
  }

  while @beats.size < step { @take_step(copy @finish(), pace) }
}

pub fn March.formed_up() -> March { March { beats: [Beat {}], bends: [], unheeded: [] } }

// A wheel that's ordered from the same place always comes out the same, to the centimeter.
pub spec fn are_laid_out_alike(bends: [Bend], track: Track, ranks: Ranks) -> Bool {
  every bend in bends {
    bend.call < track.calls.size
      and bend == Bend(bend.call, bend.side, bend.start, track.calls[bend.call].wheel, ranks)
  }
}

pub fn March.new(track: Track, ranks: Ranks, pace: Pace) -> March {
  claim orders.is_march_of(result, track, ranks, pace)
  claim are_laid_out_alike(result.bends, track, ranks)

  var march = March.formed_up()
  for position, call in track.calls {
    invariant march.last_step()
      == (if position == 0 { 0 } else { orders.takes_effect_on(track, position - 1) })
    invariant are_laid_out_alike(march.bends, track, ranks)
    invariant orders.keeps_pace(march.beats, pace)
    invariant orders.changes_only_on_command(march.beats, track)
    invariant every unheeded in march.unheeded { unheeded.call < position }
    invariant every bend in march.bends {
      bend.call < position and orders.was_ordered(bend, march.beats, track, ranks)
    }

    invariant every done in 0..position { orders.is_answered(march, track, done) }

    march.carry_on_until(first_step_of(call, track), pace)
    march.obey(position, call, ranks, pace)
  }

  // These are counted from the step on which the last command took effect, or else from the first.
  steps_after = if march.finish().gait == :halted { steps_after_halt } else { steps_after_march }
  march.carry_on_until(max(march.last_step(), 1) + steps_after, pace)
  march
}

pub fn March.last_step(self) -> Int { @beats.size - 1 }
pub fn March.finish(self) -> read Beat { @beats[@last_step()] }

pub fn March.station(self, ranks: Ranks, member: Size, step: Int) -> Station {
  ranks.station(member, @beats[step].traveled)
}

// The length of the stride with which a member lands on this step.
pub fn March.stride(self, ranks: Ranks, member: Size, step: Int) -> Int {
  require 0 <= step < @beats.size
  claim if step == 0 { result == 0 }
  claim if step > 0 {
    from = ranks.station(member, @beats[step - 1].traveled)
    to = ranks.station(member, @beats[step].traveled)
    result == bend.stride(@bends, from.across, from.along, to.along)
  }

  from = @station(ranks, member, max(step - 1, 0))
  bend.stride(@bends, from.across, from.along, @station(ranks, member, step).along)
}

// Whether a member gains any ground in the bend on this step.
pub fn March.is_wheeling_in(self, bend: Bend, ranks: Ranks, member: Size, step: Int) -> Bool {
  require 1 <= step < @beats.size

  spec behind = member / ranks.files * ranks.distance
  spec before = @beats[step - 1].traveled - behind
  spec after = @beats[step].traveled - behind
  claim result == (before < after and bend.length > 0 and bend.touches(before, after))

  from = @station(ranks, member, step - 1).along
  to = @station(ranks, member, step).along
  max(from, bend.start) < min(to, bend.end())
}

// The whole march is measured as one stride, so that rounding doesn't add up.
pub fn March.distance_marched(self, ranks: Ranks, member: Size) -> Int {
  from = @station(ranks, member, 0)
  bend.stride(@bends, from.across, from.along, @station(ranks, member, @last_step()).along)
}

pub fn March.bend_of(self, call: Size) -> Bend? { @bends.first_where(bend => bend.call == call) }

pub fn March.objection_to(self, call: Size) -> Objection? {
  @unheeded.first_where(it => it.call == call)?.objection
}

// The step on which the front rank goes into the bend, if it ever does.
pub fn March.step_into(self, bend: Bend) -> Size? {
  @beats.find_where(beat => beat.traveled > bend.start)
}

// The step on which someone this far behind the front rank comes out of the bend, if they ever do.
pub fn March.step_out_of(self, bend: Bend, behind: Int = 0) -> Size? {
  @beats.find_where(beat => beat.traveled - behind >= bend.end())
}
