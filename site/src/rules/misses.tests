import ./pegs { pegged }
import ./samples { open_ground }
import ./track { Call }
import ./track_edits { add_call }
import ./vector { toward }

test "a peg is missed only from over 1.5 m away, whichever way the parade faces" {
  var plan = open_ground(9, [(5, :step_off), (25, :left_wheel), (55, :halt)])
  (position, away) = (each(1, 2), each(149.0, 150.0, 150.1))
  for bearing in 0..360 by 5 {
    plan.square.bearing = bearing
    var moved = pegged(plan)
    peg = moved.peg_of(position) else panic("it comes on the move")
    moved.move_peg(position, peg + toward(F64(bearing)) * away)
    expect misses_of(Rehearsal(moved)).map(miss => miss.call).has(position) == (away > 150.0)
  }
}

test "a command that's obeyed while marking time can miss its peg" {
  var plan = pegged(open_ground(9, [(5, :step_off), (25, :halt)]))
  _ = add_call(edit plan, Call { step: 14, drill: :mark_time })
  expect misses_of(Rehearsal(plan)) is [miss] and miss.call == 2 and miss.distance.round() == 704.0
}
