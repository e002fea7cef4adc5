import json
import ./example
import ./samples { counts_of, left_wheel, open_ground, pegged_corner, pegs_of }

test "pegging notes every count, and pegs the commands that come on the move" {
  plan = pegged(example.memorial_parade())
  expect plan.track == example.memorial_parade().track
  expect counts_of(plan) == [5, 4, 16, 10, 14, 20, 15, 7, 6]
  expect pegs_of(plan).map(peg => peg is not none)
    == [false, true, true, true, true, true, true, false, false]
  expect pegs_of(plan)[1] == (1184, 1650) and pegs_of(plan)[3] == (3294, 1650)
  expect pegs_of(pegged_corner()) == [none, (6754, 5000), (6754, 3250), none]
}

test "a wheel's peg is its corner, and one of over 90° has that of a right angle" {
  // It begins at 6344 cm, and the middle of the column has a radius of 410.
  (degrees, corner) = each((15, 6398), (60, 6581), (90, 6754), (95, 6754), (180, 6754))
  plan = pegged(open_ground(9, [(5, :step_off)], [left_wheel(25, degrees, 300)]))
  expect pegs_of(plan)[1] == (corner, 5000)
}

test "a command that isn't obeyed, or comes while no ground is gained, has no peg" {
  plan = pegged(open_ground(9, [
    (5, :step_off), (9, :forward), (14, :mark_time), (19, :left_wheel), (23, :forward),
    (27, :left_wheel), (31, :eyes_left),
  ]))
  expect pegs_of(plan).map(peg => peg is not none)
    == [false, false, true, false, false, false, true]
}

test "pegs and counts read back exactly, and a parade that has none is read as unpegged" {
  plan = pegged(example.memorial_parade())
  expect json.try_decode<Plan>(json.encode(plan)) == plan
  older = json.encode(example.memorial_parade())
  expect not older.contains("anchors") and not json.decode<Plan>(older).is_pegged()
}

test "a saved parade that hasn't a count for each command isn't read" {
  saved = json.encode(pegged_corner())
  for wrong in ["", `{"count":0},`, `{"count":5},{"count":5},`] {
    expect json.try_decode<Plan>(saved.replace(`{"count":5},`, wrong)) is none
  }
}
