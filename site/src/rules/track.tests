import json
import ./samples { steps_of, track_of }
import ./tradition { Footing, Rule, RunOnSteps, WarningSteps }

test "a command moves to its own foot" {
  expect steps_of(track_of([(10, :left_wheel), (21, :right_wheel), (30, :left_turn)]))
    == [11, 22, 30]
}

test "the first command leaves room for its warning" {
  expect steps_of(track_of([(1, :step_off)])) == [5]
}

test "a command that's put on another goes to the nearest gap" {
  // The halt takes up steps 19 to 22.
  expect steps_of(track_of([(21, :halt), (22, :left_turn)])) == [21, 25]
  expect steps_of(track_of([(21, :halt), (20, :left_turn)])) == [18, 21]
}

test "a saved track that breaks a rule isn't read" {
  saved = json.encode(track_of([(11, :left_wheel), (21, :halt)]))
  expect json.try_decode<Track>(saved) is not none
  for wrong in ["12", "1", "19", "23", "11.5"] {
    expect json.try_decode<Track>(saved.replace(`"step":11`, "\"step\":{wrong}")) is none
  }
}

test "a saved track whose tradition has no rule for a command isn't read" {
  saved = json.encode(track_of([]))
  (before, some(rest)) = saved.cut_text(`["halt",`) else panic("there's a rule for the halt")
  (_, some(after)) = rest.cut_text("],") else panic("another rule follows it")
  expect json.try_decode<json.Tree>(before + after) is not none
  expect json.try_decode<Track>(before + after) is none
}

test "a command can be moved past another, which stays where it is" {
  var track = track_of([(11, :left_wheel), (21, :halt)])
  expect track.move(0, 30) == 1
  expect track.calls.map(call => (call.step, call.drill)) == [(21, :halt), (31, :left_wheel)]
}

test "a nudge hops over a neighbor, and stops at the start of the track" {
  track = track_of([(3, :left_wheel), (7, :halt)])
  expect track.next_room(0, :earlier) is none
  expect track.next_room(0, :later) == 11
  expect track.next_room(1, :later) == 9
}

test "later commands shift together, until they meet the one before or the end" {
  var track = track_of([(5, :step_off), (20, :right_wheel), (31, :halt)])
  track.shift_by_pairs(1, 25)
  expect steps_of(track) == [5, 24, 35]
  track.shift_by_pairs(1, 1)
  expect steps_of(track) == [5, 8, 19]
  track.shift_by_pairs(1, last_step)
  expect steps_of(track) == [5, 1988, 1999]
}

test "a shift to at least a step goes by an odd number of steps only if all can change feet" {
  var track = track_of([(5, :left_turn), (11, :step_off), (21, :halt), (31, :left_turn)])
  track.shift_to_at_least(3, 34)
  expect steps_of(track) == [5, 11, 21, 34]
  track.shift_to_at_least(2, 24)
  expect steps_of(track) == [5, 11, 25, 38]
  track.shift_to_at_least(0, 8)
  expect steps_of(track) == [9, 15, 29, 42]
  track.shift_to_at_least(0, 6)
  expect steps_of(track) == [7, 13, 27, 40]
}

test "a shift to at least a step keeps room for a warning, and stays on the track" {
  var track = track_of([(15, :step_off), (25, :halt), (41, :left_turn), (51, :right_turn)])
  track.shift_to_at_least(0, 1)
  expect steps_of(track) == [5, 15, 31, 41]
  track.shift_to_at_least(2, 16)
  expect steps_of(track) == [5, 15, 19, 29]
  track.shift_to_at_least(2, 1990)
  expect track.shift_to_at_least(2, 1991) fails NoRoom {}
  expect steps_of(track) == [5, 15, 1990, 2000]
}

test "a new rule moves only the commands that it has to" {
  track = track_of([(5, :step_off), (9, :left_wheel), (12, :right_wheel), (31, :halt)])
  rule = Rule { ..track.tradition.rule(:left_wheel), footing: :right }
  expect steps_of(track.under(track.tradition.with_rule(:left_wheel, rule))) == [5, 10, 14, 31]
}

test "a rule that would push a command off the end of the track is refused" {
  track = track_of([(last_step, :right_wheel)])
  rule = Rule { ..track.tradition.rule(:right_wheel), footing: :left }
  expect track.under(track.tradition.with_rule(:right_wheel, rule)) fails NoRoom {}
}

type Edit =
  | add(Drill, u8)
  | move(u8, u8)
  | shift(u8, u8)
  | set_rule(Drill, Footing, WarningSteps, RunOnSteps)

fn Edit.apply(self, edit track: Track) {
  count = track.calls.size
  match self {
    :add(drill, step) => _ = track.add(Call { step: Int(step) + 1, drill })
    :move(which, step) => if count > 0 { _ = track.move(Int(which) % count, Int(step) + 1) }
    :shift(which, step) => if count > 0 { track.shift_by_pairs(Int(which) % count, Int(step) + 1) }
    :set_rule(drill, footing, warning_steps, run_on_steps) => {
      rule = Rule { warning: "", word: "", footing, warning_steps, run_on_steps }
      track = track.under(track.tradition.with_rule(drill, rule))
    }
  }
}

// This goes by the rules' own numbers, so that it shares no helper with the claims.
test "after any edits, no step is claimed by two commands" (edits: List<Edit>) {
  var track = track_of([])
  for change in edits {
    change.apply(edit track) catch NoRoom(_) { break }
  }

  var claimed = Set<Int>()
  for call in track.calls {
    rule = track.tradition.rule(call.drill)
    expect rule.footing != (if call.step % 2 == 1 { Footing.right } else { Footing.left })
    for step in call.step - rule.warning_steps..=call.step + rule.run_on_steps {
      expect step >= 1 and not claimed.has(step)
      claimed.add(step)
    }
  }
}
