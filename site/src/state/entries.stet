// What has been typed in a field for a number, until it's entered.
//
// Entering it can scroll the track, reorder the commands and move the buttons. So when a press
// leaves the field, the page holds still until that press knows what it's for. The editor, the
// choice and the playback each enter it before they change, so a control that uses them has nothing
// more to do. If the press uses none of them, its end enters it.
import ./choice
import ./typed { Field }

data Entry { field: Field, text: Text, is_left: Bool = false }

var entry: Entry? = none

pub fn text_in(field: Field) -> Text? {
  if @entry?.field == field { @entry?.text } else { none }
}

pub fn note(field: Field, text: Str) {
  if @entry?.field != field { enter() }
  @entry = Entry { field, text }
}

pub fn drop() { @entry = none }

pub fn drop_for_command() {
  if @entry?.field is some(:step | :wait) { drop() }
}

pub fn leave() {
  if not hold_still.running { return enter() }
  if edit @entry is some(entry) { entry.is_left = true }
}

// A mouse leaves a field as it goes down, but a finger only at the mousedown that follows its tap.
pub action hold_still() {
  restart if running

  await Window.wait_for(["pointerup", "mouseup", "pointercancel", "contextmenu", "keydown"])

  // The click comes next, before any timer.
  await sleep(0ms)
  if @entry?.is_left == true { enter() }
}

pub fn enter() {
  Entry { field, text, .. } = @entry else return
  @entry = none
  typed.apply(field, text)
}

// The same for a press on a command, which a typed step can put in another order. Returns the new
// position of the one that was shown at this position.
pub fn enter_and_find(shown_at: Size) -> Size {
  was_at = copy choice.command
  enter()
  (some(from), some(to)) = (was_at, choice.command) else return shown_at
  if shown_at == from { return to }
  if from < shown_at <= to { return shown_at - 1 }
  if to <= shown_at < from { shown_at + 1 } else { shown_at }
}
