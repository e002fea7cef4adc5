// Adding, choosing and moving the commands on the track.
import widgets/toasts
import ../rules/drill { Drill }
import ../rules/plan { Plan }
import ../rules/track { Call, Direction, Step, Wheel, last_step }
import ../rules/track_edits
import ../rules/waits { Seconds }
import ./choice
import ./editor
import ./entries
import ./playback

pub var shifts_later = false

pub live is_dragging = editor.hold is some(:command(_))

// Enters what has been typed, and gives the position of the chosen command after that.
fn chosen() -> Size? {
  entries.enter()
  choice.command
}

// The same for the command that was shown at this position. A step can change their order.
pub fn position_once_entered(position: Size) -> Size {
  (some(from), some(to)) = (choice.command, chosen()) else return position
  if position == from { return to }
  if from < position <= to { return position - 1 }
  if to <= position < from { position + 1 } else { position }
}

// The preview goes to the command too, to show where the ranks are when it's called.
pub fn choose(shown_at: Size) {
  position = position_once_entered(shown_at)
  choice.choose_command(position)
  playback.stop_at(editor.plan.track.calls[position].step)
}

pub fn set_shifts_later(is_on: Bool) {
  entries.enter()
  @shifts_later = is_on
}

fn on_track(step: Int) -> Step { step.clamp(1, last_step) }

pub fn add(drill: Drill) {
  call = Call { step: on_track(playback.step), drill }
  position = editor.attempt(plan => track_edits.add_call(edit plan, call)) catch _ {
    return toasts.show("There's no room left on the track for that command.", kind: :error)
  }

  choose(position else return)
}

pub fn remove() {
  position = chosen() else return
  if editor.attempt(plan => track_edits.remove_call(edit plan, position)) is not none {
    choice.close_keeping_typed()
  }
}

fn relocate(edit plan: Plan, position: Size, step: Int) -> Size {
  if not @shifts_later {
    return track_edits.move_call(edit plan, position, on_track(step))
  }

  track_edits.shift_calls(edit plan, position, on_track(step))
  position
}

pub fn move_to(step: Int) {
  position = chosen() else return
  choose(editor.attempt(plan => relocate(edit plan, position, step)) else position)
}

// The number is none if the text isn't a whole one.
pub fn set_wait(number: Int?) {
  position = chosen() else return
  seconds = Seconds.of(number else 0)
    else return toasts.show("Give a wait from 1 to 600 seconds.", kind: :error)

  editor.set_wait(position, seconds) catch _ {
    return toasts.show("That wait wouldn't fit on the track.", kind: :error)
  }

  choose(position)
}

pub fn nudge(direction: Direction) {
  position = chosen() else return
  track = editor.plan.track
  if @shifts_later {
    move_to(track.calls[position].step + if direction == :later { 2 } else { -2 })
  } else {
    move_to(track.next_room(position, direction) else return)
  }
}

pub fn set_wheel(wheel: Wheel) {
  position = chosen() else return
  choice.choose_command(position)
  editor.change(plan => plan.track.set_wheel(position, wheel), group: "wheel {position}")
}

// Returns the steps by which a typed step or wait has carried the command from under the pointer.
pub fn pick_up(shown_at: Size) -> Int {
  shown_on = editor.plan.track.calls[shown_at].step
  position = position_once_entered(shown_at)
  choose(position)
  editor.begin_draft(:command(position))
  editor.plan.track.calls[position].step - shown_on
}

pub fn drag_to(step: Int) {
  some(:command(from)) = editor.hold else return
  choose(editor.try_draft(plan => relocate(edit plan, from, step)) else from)
}

pub fn drop() {
  if @is_dragging { editor.keep_draft() }
}

pub fn put_back() {
  some(:command(from)) = editor.hold else return
  editor.drop_draft()
  choose(from)
}
