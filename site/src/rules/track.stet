// The track of steps, and the commands along it. No other file can write a Track's fields, so the
// claims on that type hold for every track that the page shows, saves or prints.
import json { Json }
import ./drill { Drill }
import ./tradition { Tradition }

// That's over a quarter of an hour at a quick march.
pub const last_step = 2000

pub type Step = Int where 1 <= it <= last_step
pub type Degrees = Int where 15 <= it <= 180
pub type Radius = Int where 50 <= it <= 1500

// How far a wheel turns, and the radius in centimeters of the circle that its inside file walks.
pub data Wheel { degrees: Degrees = 90, inside_radius: Radius = 300 }

// A command, whose word falls on `step`. Only the two wheels make use of `wheel`.
pub data Call { step: Step, drill: Drill, wheel: Wheel = Wheel {} }

// The step on which the warning begins.
pub fn Call.opens(self, tradition: Tradition) -> Int {
  @step - tradition.rule(@drill).warning_steps
}

// The last step that the command takes up.
pub fn Call.closes(self, tradition: Tradition) -> Int {
  @step + tradition.rule(@drill).run_on_steps
}

pub type Track { pub readonly tradition: Tradition, pub readonly calls: List<Call> }
  // Every command is on the foot that's set for it.
  claim every call in @calls { @tradition.rule(call.drill).footing.allows(call.step) }
  // Its warning begins on the track, and after every earlier command is over.
  claim every call in @calls { call.opens(@tradition) >= 1 }
  // allow(slow-guard): the track is too short to hold more than a thousand commands.
  claim every later in 0..@calls.size {
    every earlier in 0..later {
      @calls[earlier].closes(@tradition) < @calls[later].opens(@tradition)
    }
  }

pub Track is Json

pub data NoRoom {}

pub fn Track.new(tradition: Tradition) -> Track { Track { tradition, calls: [] } }

// The step of the word before this position, or step 0 for the first. The position may be that of a
// command which is about to be appended.
pub fn Track.word_before(self, position: Size) -> Int {
  require position <= @calls.size

  if position == 0 { 0 } else { @calls[position - 1].step }
}

// Whatever the tradition, the marshal never has to begin one command while he's calling another.
pub proof fn never_two_words_at_once(track: Track, a: Size, b: Size, step: Int) {
  require a < track.calls.size, b < track.calls.size
  require track.calls[a].opens(track.tradition) <= step <= track.calls[a].step
  require track.calls[b].opens(track.tradition) <= step <= track.calls[b].step
  claim a == b
}

// Whether the command could go on this step, with every other one left where it is.
pub fn Track.has_room(self, drill: Drill, step: Step) -> Bool {
  // This goes by the rules' own numbers, so a slip in `opens` or `closes` can't hide behind it.
  spec own = @tradition.rule(drill)
  spec is_clear = every other in @calls {
    theirs = @tradition.rule(other.drill)
    step - other.step > theirs.run_on_steps + own.warning_steps
      or other.step - step > own.run_on_steps + theirs.warning_steps
  }

  claim result == (own.footing.allows(step) and step > own.warning_steps and is_clear)

  call = Call { step, drill }
  (opens, closes) = (call.opens(@tradition), call.closes(@tradition))
  @tradition.rule(drill).footing.allows(step)
    and opens >= 1
    and @calls.all(other => other.closes(@tradition) < opens or closes < other.opens(@tradition))
}

// Of two steps that are as near as each other, this gives the later.
fn Track.nearest_room(self, drill: Drill, wanted: Step) -> Step? {
  claim if result is some(found) { @has_room(drill, found) }
  claim every step in 1..=last_step {
    if @has_room(drill, step) {
      result is some(found) and (found - wanted).abs() <= (step - wanted).abs()
    }
  }

  for distance in 0..last_step {
    if Step.of(wanted + distance) is some(later) and @has_room(drill, later) { return later }
    if Step.of(wanted - distance) is some(earlier) and @has_room(drill, earlier) { return earlier }
  }

  none
}

// Puts the command on the nearest step that has room for it, and returns its position among the
// calls.
pub fn Track.add(edit self, wanted: Call) -> Size {
  claim fails == (every step in 1..=last_step { not (old self).has_room(wanted.drill, step) })
  claim if fails { identical(self, old self) }
  claim identical(@tradition, old @tradition)
  claim if succeeds {
    result < @calls.size
      and @calls[result] == Call { ..wanted, step: @calls[result].step }
      and @calls[..result] + @calls[result + 1..] == old @calls
  }

  claim every step in 1..=last_step {
    if succeeds and (old self).has_room(wanted.drill, step) {
      (@calls[result].step - wanted.step).abs() <= (step - wanted.step).abs()
    }
  }

  step = @nearest_room(wanted.drill, wanted.step) else fail NoRoom {}
  position = @calls.find_where(other => other.step > step) else @calls.size
  @calls.insert(position, Call { ..wanted, step })
  position
}

pub fn Track.remove(edit self, position: Size) -> Call {
  require position < @calls.size
  claim result == old @calls[position]
  claim @calls == (old @calls)[..position] + (old @calls)[position + 1..]
  claim identical(@tradition, old @tradition)

  @calls.remove(position)
}

// Whether a command could be on this step instead, with every other one left where it is.
spec fn Track.could_move(self, position: Size, step: Int) -> Bool {
  require position < @calls.size

  own = @tradition.rule(@calls[position].drill)
  own.footing.allows(step) and own.warning_steps < step <= last_step and every i, other in @calls {
    theirs = @tradition.rule(other.drill)
    i == position
      or step - other.step > theirs.run_on_steps + own.warning_steps
      or other.step - step > own.run_on_steps + theirs.warning_steps
  }
}

// Moves a command to the nearest step that has room for it, and returns its new position.
pub fn Track.move(edit self, position: Size, wanted: Step) -> Size {
  require position < @calls.size
  claim result < @calls.size
  claim @calls[result] == Call { ..old @calls[position], step: @calls[result].step }
  claim (@calls[result].step - wanted).abs() <= (old @calls[position].step - wanted).abs()
  claim @calls[..result] + @calls[result + 1..]
    == (old @calls)[..position] + (old @calls)[position + 1..]
  claim identical(@tradition, old @tradition)
  claim every step in 1..=last_step {
    if (old self).could_move(position, step) {
      (@calls[result].step - wanted).abs() <= (step - wanted).abs()
    }
  }

  call = @remove(position)
  @add(Call { ..call, step: wanted }) catch _ { panic("there's room where the command was") }
}

pub type Direction = earlier | later

// The closest step in that direction that a command could move to.
pub fn Track.next_room(self, position: Size, direction: Direction) -> Step? {
  require position < @calls.size

  spec from = @calls[position].step
  claim if result is some(found) {
    @could_move(position, found) and (if direction == :later { found > from } else { found < from })
  }

  claim every step in 1..=last_step {
    if @could_move(position, step) {
      (if direction == :later and step > from { result is some(found) and found <= step })
        and (if direction == :earlier and step < from { result is some(found) and found >= step })
    }
  }

  var others = self
  call = others.remove(position)
  for distance in 1..last_step {
    step =
      try Step.of(if direction == :later { call.step + distance } else { call.step - distance })
    if others.has_room(call.drill, step) { return step }
  }

  none
}

// To shift a command is to move it and all those after it by as many steps. This is whether these
// are another track's commands, with the one at `position` shifted.
pub spec fn Track.is_shift_of(self, other: Track, position: Size) -> Bool {
  require position < other.calls.size

  identical(@tradition, other.tradition)
    and @calls.size == other.calls.size
    and every i, call in @calls {
      moved = if i < position { 0 } else { @calls[position].step - other.calls[position].step }
      call.step == other.calls[i].step + moved
        and call.drill == other.calls[i].drill
        and call.wheel == other.calls[i].wheel
    }
}

// Whether there would be room for a shift of this many steps, whatever feet it led to.
spec fn Track.has_room_to_shift_by(self, position: Size, shift: Int) -> Bool {
  require position < @calls.size

  warned = @calls[position].step + shift - @tradition.rule(@calls[position].drill).warning_steps
  warned >= 1 and every i, call in @calls {
    if i < position {
      call.step + @tradition.rule(call.drill).run_on_steps < warned
    } else {
      call.step + shift <= last_step
    }
  }
}

// Shifts a command toward `wanted`, as far as there's room and never past it. They all go by whole
// pairs of steps, which keeps each on its foot.
pub fn Track.shift_by_pairs(edit self, position: Size, wanted: Step) {
  require position < @calls.size
  claim @is_shift_of(old self, position)

  // They never pass `wanted`, and one more pair of steps would pass it or have no room.
  spec from = old @calls[position].step
  claim min(from, wanted) <= @calls[position].step <= max(from, wanted)
  claim (@calls[position].step - from) % 2 == 0
  claim if @calls[position].step + 2 <= wanted { not @has_room_to_shift_by(position, 2) }
  claim if @calls[position].step - 2 >= wanted { not @has_room_to_shift_by(position, -2) }

  first = @calls[position]
  taken = if position == 0 { 0 } else { @calls[position - 1].closes(@tradition) }
  room_before = first.opens(@tradition) - taken - 1
  room_after = last_step - @calls[@calls.size - 1].step
  shift = (wanted - first.step).clamp(-room_before, room_after) / 2 * 2
  @calls = shifted(@calls, position, shift)
}

fn shifted(calls: [Call], position: Size, shift: Int) -> List<Call> {
  List.filled_by(calls.size, i => {
    Call { ..calls[i], step: if i < position { calls[i].step } else { calls[i].step + shift } }
  })
}

// Whether shifting a command to this step would leave each one with room, and on its foot too.
pub spec fn Track.could_shift_to(self, position: Size, step: Int) -> Bool {
  require position < @calls.size

  shift = step - @calls[position].step
  @has_room_to_shift_by(position, shift) and every i in position..@calls.size {
    @tradition.rule(@calls[i].drill).footing.allows(@calls[i].step + shift)
  }
}

// Shifts a command to the first step from `wanted` on that suits them all. It never stops short,
// and so fails if there's no such step.
pub fn Track.shift_to_at_least(edit self, position: Size, wanted: Step) {
  require position < @calls.size
  claim if fails { identical(self, old self) }
  claim if succeeds {
    @is_shift_of(old self, position) and @calls[position].step >= wanted
  }

  claim every step in wanted..=last_step {
    if (old self).could_shift_to(position, step) { succeeds and @calls[position].step <= step }
  }

  first = @calls[position]
  taken = if position == 0 { 0 } else { @calls[position - 1].closes(@tradition) }
  least = max(wanted - first.step, taken + 1 - first.opens(@tradition))

  // An odd number of steps puts every command on its other foot.
  may_change_feet = @calls[position..].all(call => @tradition.rule(call.drill).footing == :either)
  shift = if may_change_feet { least } else { least + least.floor_mod(2) }
  if @calls[@calls.size - 1].step + shift > last_step { fail NoRoom {} }
  @calls = shifted(@calls, position, shift)
}

pub fn Track.set_wheel(edit self, position: Size, wheel: Wheel) {
  require position < @calls.size
  claim @calls == (old @calls).with_item_at(position, Call { ..old @calls[position], wheel })
  claim identical(@tradition, old @tradition)

  @calls[position].wheel = wheel
}

// Whether a command would be on its foot on this step, with room after the command ahead.
pub spec fn could_follow(tradition: Tradition, ahead: Call?, drill: Drill, step: Int) -> Bool {
  own = tradition.rule(drill)
  taken = if ahead is some(call) { call.step + tradition.rule(call.drill).run_on_steps } else { 0 }
  step - own.warning_steps > taken and own.footing.allows(step)
}

// The first step after the last command that's on this one's foot, has room for its warning, and is
// no earlier than `wanted`. It may be beyond the end of the track.
pub fn Track.first_room_from(self, drill: Drill, wanted: Int) -> Int {
  claim result >= wanted and could_follow(@tradition, @calls.last(), drill, result)
  claim every step in wanted..result { not could_follow(@tradition, @calls.last(), drill, step) }

  rule = @tradition.rule(drill)
  taken = @calls.last()?.closes(@tradition) else 0
  earliest = max(wanted, taken + rule.warning_steps + 1)
  if rule.footing.allows(earliest) { earliest } else { earliest + 1 }
}

// Puts a command after all the others, on the first step from `wanted` on that suits it.
pub fn Track.append(edit self, drill: Drill, wheel: Wheel, wanted: Int) {
  spec found = (old self).first_room_from(drill, wanted)
  claim fails == (found > last_step)
  claim identical(@tradition, old @tradition)
  claim if succeeds {
    @calls.last() is some(added)
      and @calls == old @calls + [added]
      and (added.step, added.drill, added.wheel) == (found, drill, wheel)
  }

  step = Step.of(@first_room_from(drill, wanted)) else fail NoRoom {}
  @calls.push(Call { step, drill, wheel })
}

// Whether `other` keeps to these rules with the same commands in the same order, none of them
// earlier than it is now.
spec fn Track.could_become(self, other: Track, tradition: Tradition) -> Bool {
  identical(other.tradition, tradition)
    and other.calls.size == @calls.size
    and every i, call in @calls {
      other.calls[i].drill == call.drill and other.calls[i].step >= call.step
    }
}

// The same commands in the same order, under other rules. One that's now on the wrong foot, or has
// no room for its warning, waits for the first step that suits it.
pub fn Track.under(self, tradition: Tradition) -> Track {
  claim if succeeds {
    identical(result.tradition, tradition) and result.calls.size == @calls.size
  }

  claim every i in 0..@calls.size {
    if succeeds {
      result.calls[i] == Call { ..@calls[i], step: result.calls[i].step }
        and result.calls[i].step >= @calls[i].step
    }
  }

  claim if identical(tradition, @tradition) { succeeds and result.calls == @calls }

  // The rules are refused only if there's no way to meet them, and no way moves any command less.
  claim every other: Track {
    if @could_become(other, tradition) {
      succeeds and every i in 0..@calls.size { result.calls[i].step <= other.calls[i].step }
    }
  }

  var track = Track(tradition)
  for call in @calls { track.append(call.drill, call.wheel, call.step) }
  track
}
