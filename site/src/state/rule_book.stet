// Changing the tradition that the commands follow.
import widgets/toasts
import ../rules/drill { Drill }
import ../rules/plan { Plan }
import ../rules/retiming { retimed }
import ../rules/track_edits { TooLong }
import ../rules/tradition { Rule, Tradition }
import ./editor

// The marshal is told if any command had to move, since that changes the route.
pub fn adopt(tradition: Tradition, group: Text? = none) {
  outcome = editor.attempt(plan => put_under(edit plan, tradition), group: group) catch _ {
    return toasts.show("That would push a command off the end of the track.", kind: :error)
  }

  if outcome is some(moved) and moved > 0 {
    why = if editor.plan.is_pegged() { "to keep to the pegged route" } else { "later to fit" }
    toasts.show("{moved.with_noun("command", "commands")} moved {why}.")
  }
}

// Returns how many commands moved.
fn put_under(edit plan: Plan, tradition: Tradition) -> Int {
  before = copy plan.track
  plan.track = if plan.is_pegged() {
    (retimed(plan, tradition) else fail TooLong {}).track
  } else {
    before.under(tradition)
  }

  var moved = 0
  for position, call in plan.track.calls {
    if call.step != before.calls[position].step { moved += 1 }
  }

  moved
}

pub fn set_rule(drill: Drill, rule: Rule, group: Text? = none) {
  adopt(editor.plan.track.tradition.with_rule(drill, rule), group: group)
}
