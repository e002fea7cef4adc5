// Adding, choosing and moving the commands on the track.
import widgets/toasts
import ../rules/drill { Drill }
import ../rules/pegs
import ../rules/plan { Plan }
import ../rules/track { Call, Direction, Step, Wheel, last_step }
import ../rules/waits { Seconds }
import ./editor
import ./layout
import ./playback

// A wait is none if its text isn't a whole number.
pub type Typed = step(Int) | wait(Int?)

// A position on the track, as of one of the editor's swaps, and anything that has been typed for
// that command but not yet entered.
data Choice { position: Size, swaps: Int, typed: Typed? = none }

var choice: Choice? = none

pub var carries_later = false

pub live selected = if @choice is some(choice) and choice.swaps == editor.swaps {
  some(choice.position)
} else {
  none
}

pub live is_dragging = editor.hold is some(:command(_))

// The preview goes to the command too, to show where the ranks are when it's called.
pub fn select(position: Size) {
  @choice = Choice { position, swaps: editor.swaps }
  layout.give_way_to_command()
  playback.stop_at(editor.plan.track.calls[position].step)
}

pub fn deselect() { @choice = none }
pub fn set_carries_later(is_on: Bool) { @carries_later = is_on }

fn on_track(step: Int) -> Step { step.clamp(1, last_step) }

pub fn add(drill: Drill) {
  call = Call { step: on_track(playback.step), drill }
  position = editor.attempt(plan => pegs.add_call(edit plan, call)) catch _ {
    return toasts.show("There's no room left on the track for that command.", kind: :error)
  }

  select(position else return)
}

pub fn remove() {
  position = @selected else return
  if editor.attempt(plan => pegs.remove_call(edit plan, position)) is not none { deselect() }
}

fn relocate(edit plan: Plan, position: Size, step: Int) -> Size {
  if not @carries_later { return pegs.move_call(edit plan, position, on_track(step)) }
  pegs.shift_calls(edit plan, position, on_track(step))
  position
}

fn move_to(step: Int) {
  position = @selected else return
  select(editor.attempt(plan => relocate(edit plan, position, step)) else position)
}

fn set_wait(number: Int?) {
  position = @selected else return
  seconds = Seconds.of(number else 0)
    else return toasts.show("Give a wait from 1 to 600 seconds.", kind: :error)

  editor.set_wait(position, seconds) catch _ {
    return toasts.show("That wait wouldn't fit on the track.", kind: :error)
  }

  select(position)
}

pub fn set_typed(typed: Typed?) {
  if edit @choice is some(choice) { choice.typed = typed }
}

pub fn enter_typed() {
  typed = @choice?.typed else return
  set_typed(none)
  match typed {
    :step(step) => move_to(step)
    :wait(number) => set_wait(number)
  }
}

pub fn enter_typed_wait() {
  if @choice?.typed is some(:wait(_)) { enter_typed() }
}

// A press chooses a command before a field is left, so it has to enter what was typed itself. A
// step can change the order of the commands.
pub fn press(position: Size) {
  from = @selected else return select(position)
  enter_typed()
  select(position_after_move(position, from, @selected else from))
}

fn position_after_move(position: Size, from: Size, to: Size) -> Size {
  if position == from { return to }
  if from < position <= to { return position - 1 }
  if to <= position < from { position + 1 } else { position }
}

pub fn nudge(direction: Direction) {
  position = @selected else return
  track = editor.plan.track
  if @carries_later {
    move_to(track.calls[position].step + if direction == :later { 2 } else { -2 })
  } else {
    move_to(track.next_room(position, direction) else return)
  }
}

pub fn set_wheel(wheel: Wheel) {
  position = @selected else return
  layout.give_way_to_command()
  editor.change(plan => plan.track.set_wheel(position, wheel), group: "wheel {position}")
}

// If a typed step or wait takes the command from under the pointer, it's only chosen.
pub fn pick_up(position: Size) {
  step = editor.plan.track.calls[position].step
  press(position)
  if @selected is some(chosen) and editor.plan.track.calls[chosen].step == step {
    editor.begin_draft(:command(chosen))
  }
}

pub fn drag_to(step: Int) {
  some(:command(from)) = editor.hold else return
  select(editor.try_draft(plan => relocate(edit plan, from, step)) else from)
}

pub fn drop() {
  if @is_dragging { editor.keep_draft() }
}

pub fn put_back() {
  some(:command(from)) = editor.hold else return
  editor.drop_draft()
  select(from)
}
