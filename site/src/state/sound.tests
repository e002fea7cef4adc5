import test_tabs { wait }
import ../page { open_plan, small_plan }

data Listener {}

Listener is Band {
  fn beat(self, _foot: Foot) {}
  fn call(self, _words: Text) {}
}

test "each word is called as its step lands" with test_tabs, Band = Listener {} {
  tab = open_plan(small_plan([(5, :step_off), (9, :halt)]))
  tab.set_frame_rate(10)
  tab.click("Drum and voice")
  tab.click("Rehearse")

  // A step takes half a second, so this listens halfway between each step and the next.
  wait(300ms)
  var heard = List<(Int, Text)>()
  for step in 1..=12 {
    wait(500ms)
    for call in Band.call.calls[heard.size..] { heard.push((step, call.args.words)) }
  }

  expect heard == [(1, "By the left, quick"), (5, "March"), (7, "Parade"), (9, "Halt")]
  expect Band.beat.calls.map(call => call.args.foot)
    == [:left, :right, :left, :right, :left, :right]
}

test "no word is skipped when the frames come slowly" with test_tabs, Band = Listener {} {
  var plan = small_plan([(5, :step_off), (14, :mark_time)])
  plan.pace.cadence = 140
  tab = open_plan(plan)
  tab.set_frame_rate(2)
  for button in ["Drum and voice", "2×", "Rehearse"] { tab.click(button) }
  wait(10s)
  expect Band.call.calls.map(call => call.args.words)
    == ["By the left, quick", "March", "Mark", "Time"]
}

test "every step is drummed, at any speed and however slow the frames"
    with test_tabs, Band = Listener {} {
  set_time_limit(120s)
  var plan = small_plan([(5, :step_off), (23, :halt)])
  plan.pace.cadence = 140
  tab = open_plan(plan)
  tab.set_frame_rate(each(2, 4, 10))
  for button in ["Drum and voice", each("1×", "2×"), "Rehearse"] { tab.click(button) }
  wait(25s)
  expect Band.beat.calls.map(call => call.args.foot)
    == List.filled_by(20, i => if i % 2 == 0 { Foot.left } else { Foot.right })
}
