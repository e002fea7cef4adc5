// The fields for numbers, which all hold what's typed in entries.stet until it's entered.
import ../state/entries
import ../state/typed { Field }

// This takes any text, so that the page can answer with the field's range.
pub view NumberField(field: Field, shown: Str, ...input) {
  <EntryInput value={entries.text_in(field) else shown} on.input={entries.note(field, value)} .../>
}

// A step has no range to be answered with. So this is tied to an Int, which has Stet read the text
// and say if it isn't valid.
pub view StepField(step: Int, ...input) {
  var typed = step

  task follow_the_command {
    run while entries.text_in(:step) is none
    restart on step

    @typed = step
  }

  <EntryInput value={edit @typed} on.input={entries.note(:step, "{@typed}")} .../>
}

// It's entered on Enter, or on leaving it. It has no `on.change`, which would be run before a press
// elsewhere, and isn't run for a number that's typed over itself.
view EntryInput(...input) {
  <input on.keydown.enter={entries.enter()} on.blur={entries.leave()} .../>
}
