// Changing the tradition that the commands follow.
import widgets/toasts
import ../rules/drill { Drill }
import ../rules/tradition { Rule, Tradition }
import ./editor
import ./entries

// The marshal is told if any command had to move, since that changes the route.
pub fn adopt(tradition: Tradition, group: Text? = none) {
  entries.enter()
  before = editor.plan.track
  after = if editor.plan.is_pegged() {
    (editor.timed(editor.plan, tradition) else return).track
  } else {
    before.under(tradition) catch _ {
      return toasts.show("That would push a command off the end of the track.", kind: :error)
    }
  }

  var moved = 0
  for position, call in after.calls {
    if call.step != before.calls[position].step { moved += 1 }
  }

  editor.change(plan => plan.track = copy after, group: group)
  if moved > 0 {
    why = if editor.plan.is_pegged() { "to keep to the pegged route" } else { "later to fit" }
    toasts.show("{moved.with_noun("command", "commands")} moved {why}.")
  }
}

pub fn set_rule(drill: Drill, rule: Rule, group: Text? = none) {
  adopt(editor.plan.track.tradition.with_rule(drill, rule), group: group)
}
