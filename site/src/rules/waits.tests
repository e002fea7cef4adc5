import ./drill { Drill }
import ./example
import ./march { Pace }
import ./pegs { pegged }
import ./retiming { retimed }
import ./samples { open_ground, steps_of }
import ./track { Call, Wheel }
import ./track_edits { add_call }
import ./tradition { Preset }
import ./vector { Vector }

fn waits_of(plan: Plan) -> List<Int?> {
  rehearsal = Rehearsal(plan)
  List.filled_by(plan.track.calls.size, position => wait_of(rehearsal, position))
}

test "only a command that doesn't come on the move has a wait, obeyed or not" {
  expect waits_of(example.memorial_parade()) == [2, none, none, none, none, none, none, 3, 3]
  expect waits_of(open_ground(9, [(5, :step_off), (15, :step_off), (25, :halt), (43, :halt)]))
    == [2, none, none, 10]
}

test "a wait is made longer to keep a command on its foot, or to leave room for its warning" {
  // At 108 steps a minute, 10 seconds are 18 steps, and 5 are 9.
  plan = open_ground(9, [(5, :step_off), (25, :halt), (31, :left_turn), (37, :step_off)])
  expect steps_of(with_wait(plan, 0, 10).track) == [19, 39, 45, 51]
  expect steps_of(with_wait(plan, 2, 5).track) == [5, 25, 35, 41]
  expect steps_of(with_wait(plan, 0, 1).track) == [5, 25, 31, 37]
  expect steps_of(with_wait(plan, 2, 1).track) == [5, 25, 29, 35]
}

test "a wait can reach the last step of the track, and no further" {
  plan = open_ground(9, [(5, :step_off), (1775, :halt), (1801, :left_turn)])
  expect steps_of(with_wait(plan, 2, 125).track) == [5, 1775, 2000]
  expect with_wait(plan, 2, 126) fails NoRoom {}
}

test "a wait that leaves a command on its step still notes its count" {
  // Stepping off is 7 steps after the halt, by its count, and has to wait one more for its foot.
  var plan = pegged(open_ground(9, [(5, :step_off), (25, :halt), (33, :step_off)]))
  if edit plan.anchors is some(anchors) { anchors[2].count = 7 }
  waited = with_wait(plan, 2, 4)
  expect steps_of(waited.track) == [5, 25, 33]
  expect (waited.anchors else []).map(anchor => anchor.count) == [5, 20, 8]
}

test "a command that has a peg but no longer comes on the move keeps both its peg and its wait" {
  var plan = pegged(open_ground(9, [(5, :step_off), (25, :halt)]))
  _ = add_call(edit plan, Call { step: 14, drill: :mark_time })
  waited = with_wait(plan, 2, 15)
  expect steps_of(waited.track) == [5, 14, 41]
  expect plan.peg_of(2) is not none and waited.peg_of(2) == plan.peg_of(2)
  expect retimed(waited, waited.track.tradition) == waited
}

// Any drill can be drawn, but stopping and starting come most often.
data Placing { drill: u8, gap: u8, wheel: Wheel }

fn drill_of(placing: Placing) -> Drill {
  likely = [Drill.step_off, :halt, :mark_time, :forward, :left_wheel, :right_turn]
  pick = Int(placing.drill) % 30
  if pick < 18 { likely[pick % 6] } else { Drill.all[pick - 18] }
}

// One that begins late has no room for a long wait.
data Parade { preset: Preset, placings: [Placing; 9], pace: Pace, is_pegged: Bool, is_late: Bool }

// The last command goes among the others once they're pegged, which can leave a peg on one that
// waits. The pace is changed after that, so the steps needn't match the counts.
fn Parade.plan(self) -> Plan {
  first = if @is_late { 1201 } else { 5 }
  var plan = open_ground(6, [(first, :step_off)]), offset = 0
  plan.track = plan.track.under(@preset.tradition())
  for i, placing in @placings {
    offset += Int(placing.gap) % 24 + 1
    if i == @placings.size - 1 {
      if @is_pegged { plan = pegged(plan) }
      offset /= 3
    }

    call = Call { step: first + offset, drill: drill_of(placing), wheel: placing.wheel }
    _ = add_call(edit plan, call)
  }

  plan.pace = @pace
  if not @is_pegged { return plan }
  retimed(plan, plan.track.tradition) else pegged(plan)
}

// Sets a wait as README.md says under "Waits", by trying each step until a track would take every
// command as it falls.
fn slow_steps(plan: Plan, position: Size, seconds: Int) -> List<Int>? {
  steps = steps_of(plan.track)
  from = if position == 0 { 0 } else { steps[position - 1] }
  for step in from + 1..=last_step {
    if F64(step - from) * 60.0 / F64(plan.pace.cadence) < F64(seconds) { continue }
    moved = steps[..position] + steps[position..].map(it => it + step - steps[position])
    var track = Track(plan.track.tradition)
    for i, call in plan.track.calls { _ = track.add(Call { ..call, step: try Step.of(moved[i]) }) }
    if steps_of(track) == moved { return moved }
  }

  none
}

// Each new spot that a member comes to, from forming up to the finish.
fn path_of(rehearsal: Rehearsal, member: Size) -> List<Vector> {
  var path = List<Vector>()
  for spot in rehearsal.trail(member) {
    if path.last() != spot { path.push(spot) }
  }

  path
}

test "a wait takes the first step that will do, and changes no path or peg" (
  parade: Parade,
  seconds: Seconds,
) {
  set_time_limit(120s)
  plan = parade.plan()
  before = Rehearsal(plan)
  for position in 0..plan.track.calls.size {
    if wait_of(before, position) is none { continue }
    expected = slow_steps(plan, position, seconds) else {
      expect with_wait(plan, position, seconds) fails NoRoom {}
      continue
    }

    waited = with_wait(plan, position, seconds)
    after = Rehearsal(waited)
    expect steps_of(waited.track) == expected
    expect wait_of(after, position) is some(shown) and shown >= seconds
    for member in 0..6 { expect path_of(after, member) == path_of(before, member) }
    expect after.march.finish() == before.march.finish()
    for i in 0..expected.size { expect waited.peg_of(i) == plan.peg_of(i) }

    // So the next change, which does re-time the route, won't disturb it.
    if parade.is_pegged { expect retimed(waited, waited.track.tradition) == waited }
  }
}
