// A field whose text is entered on Enter, or on leaving it. It has no `on.change`, which would be
// run before a press elsewhere, and isn't run for a number that's typed over itself.
import ../state/entries
import ../state/typed { Field }

pub view NumberField(field: Field, shown: Str, ...input) {
  <input
    value={entries.text_in(field) else shown}
    on.input={entries.note(field, value)}
    on.keydown.enter={entries.enter()}
    on.blur={entries.leave()}
    ...
  />
}
