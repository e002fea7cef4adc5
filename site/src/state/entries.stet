// What has been typed in a field for a number, until it's entered.
//
// Entering it can scroll the track, reorder the commands and move the buttons. So when a press
// leaves the field, the page holds still until that press knows what it's for. Whatever changes the
// plan, the choice or the preview calls `enter` first, and if nothing does, the press's end does.
import widgets/toasts
import ../rules/ranks { StrideLimit }
import ../rules/vector { Vector }
import ./commands
import ./editor
import ./typed

// The step and the wait are the chosen command's.
pub type Field = step | wait | limit(member: Size) | width | depth
pub type Meters = F64 where 5.0 <= it <= 300.0

data Entry { field: Field, text: Text, is_left: Bool = false }

var entry: Entry? = none

pub fn text_in(field: Field) -> Text? {
  if @entry?.field == field { @entry?.text } else { none }
}

pub fn note(field: Field, text: Str) {
  if @entry?.field != field { enter() }
  @entry = Entry { field, text }
}

pub fn drop() { @entry = none }

pub fn drop_for_command() {
  if @entry?.field is some(:step | :wait) { drop() }
}

pub fn leave() {
  if not hold_still.running { return enter() }
  if edit @entry is some(entry) { entry.is_left = true }
}

// A mouse leaves a field as it goes down, but a finger only at the mousedown that follows its tap.
pub action hold_still() {
  restart if running

  await Window.wait_for(["pointerup", "mouseup", "pointercancel", "contextmenu", "keydown"])

  // The click comes next, before any timer.
  await sleep(0ms)
  if @entry?.is_left == true { enter() }
}

pub fn enter() {
  Entry { field, text, .. } = @entry else return
  @entry = none
  match field {
    :step => commands.move_to(text.to_int() else return)
    :wait => commands.set_wait(typed.whole_number(text))
    :limit(member) => set_limit(member, text)
    :width => resize(Vector { ..size(), x: length_in(text) else return })
    :depth => resize(Vector { ..size(), y: length_in(text) else return })
  }
}

// A blank withdraws the limit.
fn set_limit(member: Size, text: Str) {
  limit = if typed.whole_number(text) is some(stride) { StrideLimit.of(stride) } else { none }
  if limit is none and not text.is_blank() {
    return toasts.show("Give a stride from 20 to 150 cm.", kind: :error)
  }

  editor.change(plan => plan.ranks.members[member].limit = limit)
}

fn size() -> Vector { editor.plan.square.bounds().size() }
fn resize(to: Vector) { editor.change(plan => plan.square.resize(to)) }

fn length_in(text: Str) -> F64? {
  if typed.number(text) is some(number) and Meters.of(number) is some(meters) {
    return meters * 100.0
  }

  toasts.show("Give a length from 5 to 300 meters.", kind: :error)
  none
}
