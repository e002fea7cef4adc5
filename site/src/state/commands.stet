// Adding, choosing and moving the commands on the track. `shown_at` is a command's position as the
// page showed it, and `position` is the one that it has once any typed number has been entered.
import widgets/toasts
import ../rules/drill { Drill }
import ../rules/plan { Plan }
import ../rules/track { Call, Direction, Step, Wheel, last_step }
import ../rules/track_edits
import ./choice
import ./editor
import ./entries
import ./playback

pub live is_dragging = editor.hold is some(:command(_))

pub fn choose(shown_at: Size) { go_to(entries.enter_and_find(shown_at)) }

// Chooses a command, and stops the preview there to show where the ranks are when it's called.
pub fn go_to(position: Size) {
  choice.choose_command(position)
  playback.pause()
  playback.seek(editor.plan.track.calls[position].step)
}

fn on_track(step: Int) -> Step { step.clamp(1, last_step) }

pub fn add(drill: Drill) {
  call = Call { step: on_track(playback.step), drill }
  position = editor.attempt(plan => track_edits.add_call(edit plan, call)) catch _ {
    return toasts.show("There's no room left on the track for that command.", kind: :error)
  }

  go_to(position else return)
}

pub fn remove(shown_at: Size) {
  position = entries.enter_and_find(shown_at)
  if editor.attempt(plan => track_edits.remove_call(edit plan, position)) is not none {
    choice.close_keeping_typed()
  }
}

fn relocate(edit plan: Plan, position: Size, step: Int) -> Size {
  if not choice.shifts_later {
    return track_edits.move_call(edit plan, position, on_track(step))
  }

  track_edits.shift_calls(edit plan, position, on_track(step))
  position
}

pub fn move_to(position: Size, step: Int) {
  go_to(editor.apply(plan => relocate(edit plan, position, step)) else position)
}

pub fn nudge(shown_at: Size, direction: Direction) {
  position = entries.enter_and_find(shown_at)
  track = editor.plan.track
  if choice.shifts_later {
    move_to(position, track.calls[position].step + if direction == :later { 2 } else { -2 })
  } else {
    move_to(position, track.next_room(position, direction) else return)
  }
}

pub fn set_wheel(shown_at: Size, wheel: Wheel) {
  position = entries.enter_and_find(shown_at)
  choice.choose_command(position)
  editor.change(plan => plan.track.set_wheel(position, wheel), group: "wheel {position}")
}

// Returns the steps by which a typed step or wait has carried the command from under the pointer.
pub fn pick_up(shown_at: Size) -> Int {
  shown_on = editor.plan.track.calls[shown_at].step
  position = entries.enter_and_find(shown_at)
  go_to(position)
  editor.begin_draft(:command(position))
  editor.plan.track.calls[position].step - shown_on
}

pub fn drag_to(step: Int) {
  some(:command(from)) = editor.hold else return
  choose(editor.try_draft(plan => relocate(edit plan, from, step)) else from)
}

pub fn drop() {
  if @is_dragging { editor.keep_draft() }
}

pub fn put_back() {
  some(:command(from)) = editor.hold else return
  editor.drop_draft()
  choose(from)
}
