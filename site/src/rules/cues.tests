import ./samples { track_of }

test "a warning and a word are each spoken once, even when commands come back to back" {
  cues = cues_of(track_of([(3, :left_wheel), (6, :right_turn)]))
  expect [1, 2, 3, 4, 5, 6, 7].map(step => spoken_on(cues, step) else "")
    == ["Left", "", "Wheel", "Right", "", "Turn", ""]
}
