import ./samples { easy_pace, threes, track_of }
import ./track { Step }

fn march_of(calls: [(Step, Drill)]) -> March { March(track_of(calls), threes(), easy_pace) }

fn objections(calls: [(Step, Drill)]) -> List<(Int, Objection)> {
  march_of(calls).unheeded.map(it => (Int(it.call), it.objection))
}

test "with no commands, nobody moves" { expect march_of([]).beats.all(beat => beat == Beat {}) }

test "the march goes on for a while from the step on which its last command takes effect" {
  expect march_of([]).last_step() == 16
  expect march_of([(5, :step_off)]).last_step() == 52
  expect march_of([(5, :step_off), (9, :halt)]).last_step() == 26
}

test "the ranks step off on the word, and a halt runs on for one step" {
  march = march_of([(5, :step_off), (9, :halt)])
  expect march.beats[4..=11].map(beat => beat.traveled) == [0, 60, 120, 180, 240, 300, 360, 360]
  expect march.beats[10].gait == :full and march.beats[11].gait == :halted
}

test "marking time gains no ground, and stepping short gains less" {
  march = march_of([(5, :step_off), (9, :step_short), (14, :mark_time), (19, :forward)])
  strides = [9, 10, 15, 16, 20, 21].map(step => march.stride(threes(), 0, step))
  expect strides == [60, 30, 30, 0, 0, 60]
}

test "each rank wheels when it reaches the spot where the front rank did" {
  march = march_of([(5, :step_off), (9, :left_wheel)])
  at = [9, 10, 12].map(
    step => [0, 1, 2, 3, 4, 5].map(member => march.stride(threes(), member, step))
  )
  expect at == [[60, 60, 60, 60, 60, 60], [45, 60, 75, 60, 60, 60], [45, 60, 75, 45, 60, 75]]

  // A quarter of a circle of 4 m is 629 cm, which takes 11 steps.
  expect march.step_out_of(march.bends[0]) == 20
  expect march.step_out_of(march.bends[0], behind: 120) == 22
}

test "a right wheel stretches the left file" {
  march = march_of([(5, :step_off), (10, :right_wheel)])
  expect [0, 1, 2].map(member => march.stride(threes(), member, 11)) == [75, 60, 45]
}

test "a command that makes no sense is set aside, with the reason" {
  expect objections([(5, :halt), (11, :left_wheel)]) == [(0, :at_halt), (1, :at_halt)]
  expect objections([(5, :step_off), (11, :step_off), (15, :left_turn), (19, :forward)])
    == [(1, :not_halted), (2, :not_halted), (3, :already_so)]
  expect objections([(5, :left_turn), (11, :step_off), (15, :right_turn), (21, :step_off)])
    == [(1, :not_facing_front)]
  expect objections([(5, :step_off), (9, :step_short), (13, :step_short)]) == [(2, :already_so)]
  expect objections([(5, :step_off), (10, :mark_time), (14, :mark_time)]) == [(2, :already_so)]
  expect objections([(5, :step_off), (9, :left_wheel), (19, :left_wheel)]) == [(2, :still_wheeling)]
  expect objections([(5, :step_off), (9, :left_wheel), (20, :right_wheel)]) == []
}
