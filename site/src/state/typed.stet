// What each field's number means: its range, its refusals, and what it changes. These are run as
// the number is entered, so they call nothing that enters it first.
import unicode
import widgets/toasts
import ../rules/ranks { StrideLimit }
import ../rules/vector { Vector }
import ../rules/waits { Seconds }
import ./choice
import ./commands
import ./editor

// The step and the wait are the chosen command's.
pub type Field = step | wait | limit(member: Size) | width | depth
pub type Meters = F64 where 5.0 <= it <= 300.0

pub fn apply(field: Field, text: Str) {
  match field {
    :step => commands.move_to(choice.command else return, text.to_int() else return)
    :wait => set_wait(choice.command else return, text)
    :limit(member) => set_limit(member, text)
    :width => resize(Vector { ..size(), x: length_in(text) else return })
    :depth => resize(Vector { ..size(), y: length_in(text) else return })
  }
}

fn set_wait(position: Size, text: Str) {
  seconds = Seconds.of(whole_number(text) else 0)
    else return toasts.show("Give a wait from 1 to 600 seconds.", kind: :error)

  editor.set_wait(position, seconds) catch _ {
    return toasts.show("That wait wouldn't fit on the track.", kind: :error)
  }

  commands.go_to(position)
}

// A blank withdraws the limit.
fn set_limit(member: Size, text: Str) {
  limit = if whole_number(text) is some(stride) { StrideLimit.of(stride) } else { none }
  if limit is none and not text.is_blank() {
    return toasts.show("Give a stride from 20 to 150 cm.", kind: :error)
  }

  _ = editor.apply(plan => plan.ranks.members[member].limit = limit)
}

fn size() -> Vector { editor.plan.square.bounds().size() }
fn resize(to: Vector) { _ = editor.apply(plan => plan.square.resize(to)) }

fn length_in(text: Str) -> F64? {
  if number(text) is some(number) and Meters.of(number) is some(meters) { return meters * 100.0 }

  toasts.show("Give a length from 5 to 300 meters.", kind: :error)
  none
}

// It may be in the reader's own digits, and have a decimal comma. But "10,000" could be two
// numbers.
fn number(text: Str) -> F64? {
  var plain = ""
  for letter in unicode.trim(text).replace("٫", ".").chars {
    plain.add(if unicode.digit_value(letter) is some(digit) { "{digit}" } else { "{letter}" })
  }

  if plain.cut(',') is (_, some(decimals)) and decimals.size == 3 { return none }
  plain.replace(",", ".").to_float()
}

fn whole_number(text: Str) -> Int? {
  found = try number(text)
  if found == found.round() { found.to_int() } else { none }
}
