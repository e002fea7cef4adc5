// The plan that's being worked on. It's saved in the browser, and each change can be undone.
import storage
import extra/undo { History }
import widgets/toasts
import ../rules/cues { cues_of }
import ../rules/example
import ../rules/hazards { Review }
import ../rules/pegs { pegged }
import ../rules/plan { Plan }
import ../rules/rehearsal { Rehearsal }
import ../rules/retiming { retimed }
import ../rules/track_edits { TooLong }
import ../rules/vector { Vector }
import ../rules/waits { Seconds, with_wait }
import ./choice
import ./entries

live store = storage.slot("parade", example.memorial_parade(), on.outside_change: forget_history())

var history = History<Plan>.new(max_steps: 200)
var last_group: Text? = none

// Where the pointer was as a piece of the square was pressed. A corner that's being pulled out of a
// side isn't in the saved plan yet.
pub data Grip { pointer: Vector, side: Size? = none }

// A command is held by the position that it was picked up from.
pub type Hold = command(Size) | piece(Grip)

// A drag shows its result here, and nothing is saved until it ends. What's held goes with the
// draft, however that ends.
data Draft { plan: Plan, hold: Hold }

var draft: Draft? = none

pub live plan = @draft?.plan else @store.value
pub live rehearsal = Rehearsal(@plan)
pub live review = Review(@rehearsal)
pub live cues = cues_of(@plan.track)
pub live hold = @draft?.hold
pub live is_unreadable = @store.is_unreadable
pub live can_undo = @history.can_undo()
pub live can_redo = @history.can_redo()

// Changes that follow one another in the same `group` are undone together, as for typing a name.
pub fn change(make_change: fn(edit Plan), group: Text? = none) {
  _ = attempt(plan => make_change(edit plan), group: group)
}

// The same for a change that has an outcome. It's none if the change is refused.
pub fn attempt<R: Owned, E>(
  make_change: fn(edit Plan) -> R fails E | TooLong,
  group: Text? = none,
) -> R? fails E {
  entries.enter()
  apply(make_change, group: group)
}

// The same, once any typed number has been entered, or as it's entered.
pub fn apply<R: Owned, E>(
  make_change: fn(edit Plan) -> R fails E | TooLong,
  group: Text? = none,
) -> R? fails E {
  (next, outcome) = try changed(@plan, make_change)
  save(next, group)
  outcome
}

// A pegged plan is re-timed, or else refused if it wouldn't fit on the track. Ticking the box moves
// nothing.
fn changed<R: Owned, E>(
  take next: Plan,
  make_change: fn(edit Plan) -> R fails E | TooLong,
) -> (Plan, R)? fails E {
  was_pegged = next.is_pegged()
  {
    outcome = make_change(edit next)
    if not (was_pegged and next.is_pegged()) { return (next, outcome) }
    return (retimed(next, next.track.tradition) else fail TooLong {}, outcome)
  } catch TooLong(_) {
    say_refused()
  }

  none
}

// A slider or a drag can be refused many times a second, and one notice does for them all.
action say_refused() {
  skip if running

  _ = await toasts.show_with_button(
    "The pegged route wouldn't fit on the track.",
    "OK",
    kind: :error,
  )
}

pub fn set_pegged(is_on: Bool) {
  change(next => next = if is_on { pegged(next) } else { Plan { ..next, anchors: none } })
}

// A wait needs no re-timing.
pub fn set_wait(position: Size, seconds: Seconds) {
  save(with_wait(@plan, position, seconds), none)
}

fn save(next: Plan, group: Text?) {
  @draft = none
  if next == @store.value { return }
  if group is none or group != @last_group { @history.record(@store.value) }
  @last_group = group
  @store.set(next)
}

pub fn replace_plan(other: Plan) {
  save(other, none)
  leave_old_plan()
}

// A second finger can begin a drag during the first one's, whose work is then kept.
pub fn begin_draft(held: Hold) {
  entries.enter()
  keep_draft()
  @draft = Draft { plan: @plan, hold: held }
}

pub fn keep_draft() { save(@plan, none) }
pub fn drop_draft() { @draft = none }

// Each try starts again from the saved plan, and one that's refused shows that. Any other change
// ends the draft, and then this does nothing.
pub fn try_draft<R: Owned>(make_change: fn(edit Plan) -> R fails TooLong) -> R? {
  held = try @hold
  @draft = Draft { plan: @store.value, hold: held }
  (next, outcome) = try changed(@store.value, make_change)
  @draft = Draft { plan: next, hold: held }
  outcome
}

pub fn undo() { restore(saved => @history.undo(edit saved)) }
pub fn redo() { restore(saved => @history.redo(edit saved)) }

fn restore(go_through_history: fn(edit Plan) -> Bool) {
  entries.enter()
  var restored = copy @store.value
  if not go_through_history(edit restored) { return }
  @store.set(restored)
  leave_old_plan()
}

// Undoing past another tab's work would erase it.
fn forget_history() {
  @history.clear()
  leave_old_plan()
}

// Once the plan has been replaced, a position in the old one means nothing.
fn leave_old_plan() {
  @draft = none
  @last_group = none
  choice.forget_command()
  choice.forget_piece()
  entries.drop()
}
