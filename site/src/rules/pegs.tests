import json
import ./example
import ./samples { left_wheel, open_ground, pegged_corner }
import ./vector { toward }

// Each command's peg, to the nearest centimeter.
fn pegs_of(plan: Plan) -> List<(Int, Int)?> {
  List.filled_by(plan.track.calls.size, position => {
    plan.peg_of(position)
      .map(peg => (peg.x.round().to_int_clamped(), peg.y.round().to_int_clamped()))
  })
}

fn counts_of(plan: Plan) -> List<Int> { (plan.anchors else []).map(anchor => anchor.count) }

test "pegging notes every count, and pegs the commands that come on the move" {
  plan = pegged(example.memorial_parade())
  expect plan.track == example.memorial_parade().track
  expect counts_of(plan) == [5, 4, 16, 10, 14, 20, 15, 7, 6]
  expect pegs_of(plan).map(peg => peg is not none)
    == [false, true, true, true, true, true, true, false, false]
  expect pegs_of(plan)[1] == (1184, 1650) and pegs_of(plan)[3] == (3294, 1650)
  expect pegs_of(pegged_corner()) == [none, (6754, 5000), (6754, 3250), none]
}

test "a wheel's peg is its corner, and one of over 90° has that of a right angle" {
  // It begins at 6344 cm, and the middle of the column has a radius of 410.
  (degrees, corner) = each((15, 6398), (60, 6581), (90, 6754), (95, 6754), (180, 6754))
  plan = pegged(open_ground(9, [(5, :step_off)], [left_wheel(25, degrees, 300)]))
  expect pegs_of(plan)[1] == (corner, 5000)
}

test "a command that isn't obeyed, or comes while no ground is gained, has no peg" {
  plan = pegged(open_ground(9, [
    (5, :step_off), (9, :forward), (14, :mark_time), (19, :left_wheel), (23, :forward),
    (27, :left_wheel), (31, :eyes_left),
  ]))
  expect pegs_of(plan).map(peg => peg is not none)
    == [false, false, true, false, false, false, true]
}

test "pegs and counts read back exactly, and a parade that has none is read as unpegged" {
  plan = pegged(example.memorial_parade())
  expect json.try_decode<Plan>(json.encode(plan)) == plan
  older = json.encode(example.memorial_parade())
  expect not older.contains("anchors") and not json.decode<Plan>(older).is_pegged()
}

test "a saved parade that hasn't a count for each command isn't read" {
  saved = json.encode(pegged_corner())
  for wrong in ["", `{"count":0},`, `{"count":5},{"count":5},`] {
    expect json.try_decode<Plan>(saved.replace(`{"count":5},`, wrong)) is none
  }
}

test "a command that's added or moved is pegged afresh, and the others keep their pegs" {
  var plan = pegged_corner()
  expect add_call(edit plan, Call { step: 15, drill: :step_short }) == 1
  expect pegs_of(plan) == [none, (5704, 5000), (6754, 5000), (6754, 3250), none]
  expect counts_of(plan) == [5, 10, 10, 30, 6]

  // It passes the wheel, and then the halt, where it isn't obeyed.
  expect move_call(edit plan, 1, 45) == 2
  expect pegs_of(plan) == [none, (6754, 5000), (6754, 3954), (6754, 3250), none]
  expect move_call(edit plan, 2, 71) == 4
  expect pegs_of(plan) == [none, (6754, 5000), (6754, 3250), none, none]
  remove_call(edit plan, 4)
  expect plan == pegged_corner()
}

test "a command with no peg gets one when an edit has it come on the move" {
  var plan = pegged(open_ground(9, [(5, :step_off), (11, :halt), (25, :left_wheel)]))
  remove_call(edit plan, 1)
  expect pegs_of(plan) == [none, (6754, 5000)] and counts_of(plan) == [5, 20]
}

test "commands that move together are all pegged afresh" {
  var plan = pegged_corner()
  shift_calls(edit plan, 1, 27)
  expect pegs_of(plan) == [none, (6882, 5000), (6882, 3250), none]
  expect counts_of(plan) == [5, 22, 30, 6]
}

test "a move that leaves a command on its step leaves every peg and count alone" {
  var plan = pegged_corner()
  plan.pace.stride = 50
  before = copy plan
  expect move_call(edit plan, 1, 24) == 1
  shift_calls(edit plan, 1, 26)
  expect plan == before
}

test "no edit pegs a route, or unpegs one" {
  is_pegged = each(true, false)
  var plan = if is_pegged { pegged_corner() } else { example.memorial_parade() }
  _ = move_call(edit plan, 1, 21)
  shift_calls(edit plan, 1, 23)
  remove_call(edit plan, 1)
  plan = cleared(plan)
  _ = add_call(edit plan, Call { step: 5, drill: :step_off })
  expect plan.is_pegged() == is_pegged and plan.track.calls.size == 1
}

test "a peg is missed only from over 1.5 m away, whichever way the parade faces" {
  var plan = open_ground(9, [(5, :step_off), (25, :left_wheel), (55, :halt)])
  (position, away) = (each(1, 2), each(149.0, 150.0, 150.1))
  for bearing in 0..360 by 5 {
    plan.square.bearing = bearing
    var moved = pegged(plan)
    peg = moved.peg_of(position) else panic("it comes on the move")
    moved.move_peg(position, peg + toward(F64(bearing)) * away)
    expect misses_of(Rehearsal(moved)).map(miss => miss.call).has(position) == (away > 150.0)
  }
}

test "a command that's obeyed while marking time can miss its peg" {
  var plan = pegged(open_ground(9, [(5, :step_off), (25, :halt)]))
  _ = add_call(edit plan, Call { step: 14, drill: :mark_time })
  expect misses_of(Rehearsal(plan)) is [miss] and miss.call == 2 and miss.distance.round() == 704.0
}
