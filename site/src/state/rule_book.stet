// Changing the tradition that the commands follow.
import widgets/toasts
import ../rules/drill { Drill }
import ../rules/tradition { Rule, Tradition }
import ./editor

// The marshal is told if any command had to move, since that changes the route.
pub fn adopt(tradition: Tradition, group: Text? = none) {
  before = editor.plan.track
  after = before.under(tradition) catch _ {
    return toasts.show("That would push a command off the end of the track.", kind: :error)
  }

  var moved = 0
  for position, call in after.calls {
    if call.step != before.calls[position].step { moved += 1 }
  }

  editor.change(plan => plan.track = copy after, group: group)
  if moved > 0 {
    toasts.show("{moved.with_noun("command", "commands")} moved later to fit.")
  }
}

pub fn set_rule(drill: Drill, rule: Rule, group: Text? = none) {
  adopt(editor.plan.track.tradition.with_rule(drill, rule), group: group)
}
