import ./example
import ./pegs { pegged }
import ./samples { counts_of, open_ground, pegged_corner, pegs_of }

test "a command that's added or moved is pegged afresh, and the others keep their pegs" {
  var plan = pegged_corner()
  expect add_call(edit plan, Call { step: 15, drill: :step_short }) == 1
  expect pegs_of(plan) == [none, (5704, 5000), (6754, 5000), (6754, 3250), none]
  expect counts_of(plan) == [5, 10, 10, 30, 6]

  // It passes the wheel, and then the halt, where it isn't obeyed.
  expect move_call(edit plan, 1, 45) == 2
  expect pegs_of(plan) == [none, (6754, 5000), (6754, 3954), (6754, 3250), none]
  expect move_call(edit plan, 2, 71) == 4
  expect pegs_of(plan) == [none, (6754, 5000), (6754, 3250), none, none]
  remove_call(edit plan, 4)
  expect plan == pegged_corner()
}

test "a command with no peg gets one when an edit has it come on the move" {
  var plan = pegged(open_ground(9, [(5, :step_off), (11, :halt), (25, :left_wheel)]))
  remove_call(edit plan, 1)
  expect pegs_of(plan) == [none, (6754, 5000)] and counts_of(plan) == [5, 20]
}

test "commands that move together are all pegged afresh" {
  var plan = pegged_corner()
  shift_calls(edit plan, 1, 27)
  expect pegs_of(plan) == [none, (6882, 5000), (6882, 3250), none]
  expect counts_of(plan) == [5, 22, 30, 6]
}

test "a move that leaves a command on its step leaves every peg and count alone" {
  var plan = pegged_corner()
  plan.pace.stride = 50
  before = copy plan
  expect move_call(edit plan, 1, 24) == 1
  shift_calls(edit plan, 1, 26)
  expect plan == before
}

test "no edit pegs a route, or unpegs one" {
  is_pegged = each(true, false)
  var plan = if is_pegged { pegged_corner() } else { example.memorial_parade() }
  _ = move_call(edit plan, 1, 21)
  shift_calls(edit plan, 1, 23)
  remove_call(edit plan, 1)
  plan = cleared(plan)
  _ = add_call(edit plan, Call { step: 5, drill: :step_off })
  expect plan.is_pegged() == is_pegged and plan.track.calls.size == 1
}
