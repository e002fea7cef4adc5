// The plan that's being worked on. It's saved in the browser, and each change can be undone.
import storage
import extra/undo { History }
import ../rules/cues { cues_of }
import ../rules/example
import ../rules/hazards { Review }
import ../rules/plan { Plan }
import ../rules/rehearsal { Rehearsal }
import ../rules/vector { Vector }

live store = storage.slot("parade", example.memorial_parade(), on.outside_change: forget_history())

var history = History<Plan>.new(max_steps: 200)
var last_group: Text? = none

// A command is held by the position that it was picked up from, and a piece of the square by what
// leads from the pointer to its middle.
pub type Hold = command(Size) | piece(Vector)

// A drag shows its result here, and nothing is saved until it ends. What's held goes with the
// draft, however that ends.
data Draft { plan: Plan, hold: Hold }

var draft: Draft? = none

// This goes up whenever the plan is swapped for another, after which a position in it means
// nothing.
pub var swaps = 0

pub live plan = @draft?.plan else @store.value
pub live rehearsal = Rehearsal(@plan)
pub live review = Review(@rehearsal)
pub live cues = cues_of(@plan.track)
pub live hold = @draft?.hold
pub live is_unreadable = @store.is_unreadable
pub live can_undo = @history.can_undo()
pub live can_redo = @history.can_redo()

// Changes that follow one another in the same `group` are undone together, as for typing a name.
pub fn change<R: Owned, E>(make_change: fn(edit Plan) -> R fails E, group: Text? = none) -> R
    fails E {
  var next = copy @plan
  outcome = make_change(edit next)
  save(next, group)
  outcome
}

fn save(next: Plan, group: Text?) {
  @draft = none
  if next == @store.value { return }
  if group is none or group != @last_group { @history.record(@store.value) }
  @last_group = group
  @store.set(next)
}

pub fn swap_for(other: Plan) {
  save(other, none)
  note_swap()
}

// A second finger can begin a drag during the first one's, whose work is then kept.
pub fn begin_draft(held: Hold) {
  keep_draft()
  @draft = Draft { plan: @plan, hold: held }
}

pub fn keep_draft() { save(@plan, none) }
pub fn drop_draft() { @draft = none }

// Each try starts again from the saved plan. Any other change ends the draft, and then this does
// nothing.
pub fn try_draft(make_change: fn(edit Plan)) {
  held = @hold else return
  var next = @store.value
  make_change(edit next)
  @draft = Draft { plan: next, hold: held }
}

pub fn undo() {
  var plan_now = copy @store.value
  if @history.undo(edit plan_now) { restore(plan_now) }
}

pub fn redo() {
  var plan_now = copy @store.value
  if @history.redo(edit plan_now) { restore(plan_now) }
}

fn restore(restored: Plan) {
  @store.set(restored)
  note_swap()
}

// Undoing past another tab's work would erase it.
fn forget_history() {
  @history.clear()
  note_swap()
}

fn note_swap() {
  @draft = none
  @last_group = none
  @swaps += 1
}
