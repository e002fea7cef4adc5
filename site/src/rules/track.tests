import json
import ./tradition { Preset }

fn track_of(calls: [(Step, Drill)]) -> Track {
  var track = Track(Preset.commonwealth.tradition())
  for (step, drill) in calls { _ = track.add(Call { step, drill }) }
  track
}

fn steps(track: Track) -> List<Int> { track.calls.map(call => call.step) }

test "a command moves to its own foot" {
  expect steps(track_of([(10, :left_wheel), (21, :right_wheel), (30, :left_turn)])) == [11, 22, 30]
}

test "the first command leaves room for its warning" {
  expect steps(track_of([(1, :step_off)])) == [5]
}

test "a command that's put on another goes to the nearest gap" {
  // The halt takes up steps 19 to 22.
  expect steps(track_of([(21, :halt), (22, :left_turn)])) == [21, 25]
  expect steps(track_of([(21, :halt), (20, :left_turn)])) == [18, 21]
}

test "a saved track that breaks a rule isn't read" {
  saved = json.encode(track_of([(11, :left_wheel), (21, :halt)]))
  expect json.try_decode<Track>(saved) is not none
  for wrong in ["12", "1", "19", "23", "11.5"] {
    expect json.try_decode<Track>(saved.replace(`"step":11`, "\"step\":{wrong}")) is none
  }
}
