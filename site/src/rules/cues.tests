import ./samples { track_of }
import ./tradition { Rule }

test "a warning and a word are each spoken once, even when commands come back to back" {
  cues = cues_of(track_of([(3, :left_wheel), (6, :right_turn)]))
  expect [1, 2, 3, 4, 5, 6, 7].map(step => spoken_on(cues, step) else "")
    == ["Left", "", "Wheel", "Right", "", "Turn", ""]
}

test "a command whose word is blank goes by its own name" {
  track = track_of([(3, :halt)])
  rule = Rule { ..track.tradition.rule(:halt), word: " " }
  expect cues_of(track.under(track.tradition.with_rule(:halt, rule)))[0].word == "Halt"
}
