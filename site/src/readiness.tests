// The heading, the list under it and the card's cautions have to agree, whatever is wrong.
import test_tabs { BrowserTab, css }
import ./page { findings, heading, open_plan, open_section }
import ./rules/pegs { pegged }
import ./rules/plan { Plan }
import ./rules/samples { left_wheel, open_ground, pegged_corner }
import ./rules/square { Landmark, Point }
import ./rules/track { Call }
import ./rules/vector { Vector }

with test_tabs

fn cautions(tab: BrowserTab) -> List<Text> {
  open_section(tab, "Calling card")
  tab.texts(css(".caution"))
}

fn expect_ready(plan: Plan) {
  tab = open_plan(plan)
  expect heading(tab) == "Ready for parade" and findings(tab) == []
  expect cautions(tab) == []
}

fn expect_one_fault(plan: Plan, finding: Str) {
  tab = open_plan(plan)
  expect findings(tab) == [finding]
  expect heading(tab) == "1 thing to put right"
  expect cautions(tab) == ["The rehearsal found 1 fault in the route or the commands."]
}

test "a parade with nothing listed is ready, and its card has no caution" {
  expect_ready(open_ground(9, [(5, :step_off), (21, :halt)]))
}

test "a parade that marches off the square isn't ready" {
  expect_one_fault(
    open_ground(9, [(5, :step_off), (91, :halt)]),
    "Off the square on step 83: Rank 1, file 1; Rank 1, file 2; Rank 1, file 3 and 6 others.",
  )
}

test "a parade that runs into a landmark isn't ready" {
  var plan = open_ground(3, [(5, :step_off), (21, :halt)])
  plan.square.landmarks = [Landmark { kind: :tree, at: Point { x: 5500, y: 5000 }, radius: 50 }]
  expect_one_fault(plan, "Into the tree on step 11: Rank 1, file 2.")
}

test "a column that's crowded as it turns back beside itself isn't ready" {
  expect_one_fault(
    open_ground(60, [(5, :step_off), (55, :halt)], [left_wheel(9, 180, 50)]),
    "Left wheel on step 9 closes the ranks up to 41 cm on the inside.",
  )
}

test "a parade with a command that isn't obeyed isn't ready" {
  expect_one_fault(
    open_ground(9, [(5, :step_off), (21, :halt), (31, :halt)]),
    "Halt on step 31 isn't obeyed, because the ranks are at the halt.",
  )
}

test "a parade that misses a peg isn't ready" {
  var plan = pegged_corner()
  plan.move_peg(2, Vector { x: 7100.0, y: 3250.0 })
  expect_one_fault(plan, "Halt on step 55 misses its peg by 3.5 m.")
}

test "a parade that never halts isn't ready" {
  expect_one_fault(
    open_ground(9, [(5, :step_off)]),
    "The parade never halts. Add a halt where it should finish.",
  )
}

test "an empty track still lists what's wrong with the forming up, and so does its card" {
  var plan = open_ground(4, [])
  plan.square.start.x = 100
  tab = open_plan(plan)
  expect findings(tab) == ["Off the square when formed up: Rank 2, file 1."]
  expect heading(tab) == "No commands yet"
  expect cautions(tab) == ["The rehearsal found 1 fault in the route or the commands."]
}

test "a parade with too long a stride isn't ready" {
  var plan = open_ground(9, [(5, :step_off), (21, :halt)])
  plan.ranks.members[0].limit = 63
  tab = open_plan(plan)
  expect findings(tab).size == 1 and heading(tab) == "1 thing to put right"
  expect cautions(tab) == ["Rank 1, file 1 is asked for too long a stride on steps 5–22."]
}

test "the heading and the card count all that's listed, when there's some of every kind" {
  var plan = open_ground(
    60,
    [(5, :step_off), (31, :forward), (35, :step_off)],
    [left_wheel(9, 180, 50), left_wheel(21, 90, 50)],
  )
  plan.ranks.members[2].limit = 70
  plan.ranks.members[5].limit = 70
  plan.square.start.x = 1000
  plan.square.landmarks = [Landmark { kind: :tree, at: Point { x: 1200, y: 5000 }, radius: 50 }]

  // It either never halts, or halts in a wheel.
  if each(false, true) {
    for call in [left_wheel(61, 90, 300), Call { step: 65, drill: :halt }] {
      _ = plan.track.add(call)
    }
  }

  plan = pegged(plan)
  plan.move_peg(1, Vector { x: 1400.0, y: 5500.0 })
  tab = open_plan(plan)
  expect findings(tab).size == 11 and heading(tab) == "11 things to put right"
  expect cautions(tab) is [_, _, "The rehearsal found 9 faults in the route or the commands."]
}

test "a wheel that the halt cuts short is listed, with how far the front rank has turned" {
  (halt, turned) = each((13, 44), (17, 80))
  expect_one_fault(
    open_ground(9, [(5, :step_off), (9, :left_wheel), (halt, :halt)]),
    "Left wheel on step 9 is cut short by the halt, at {turned}° of its 90°.",
  )
}

test "a wheel that nobody goes into before the halt is cut short at 0°" {
  expect_one_fault(
    open_ground(9, [(5, :step_off), (10, :mark_time), (15, :left_wheel), (19, :halt)]),
    "Left wheel on step 15 is cut short by the halt, at 0° of its 90°.",
  )
}

test "a wheel isn't cut short if only the ranks behind are still in it" {
  expect_ready(open_ground(9, [(5, :step_off), (9, :left_wheel), (19, :halt)]))
}

test "a wheel isn't cut short if it's finished after stepping off again" {
  expect_ready(open_ground(9, [
    (5, :step_off), (9, :left_wheel), (13, :halt), (21, :step_off), (41, :halt),
  ]))
}

test "a wheel isn't cut short in a parade that never halts" {
  expect_one_fault(
    open_ground(9, [(5, :step_off), (9, :left_wheel), (14, :mark_time)]),
    "The parade never halts. Add a halt where it should finish.",
  )
}

// They turn back, and then wheel across the line that they came along.
fn crossing(marchers: Size) -> Plan {
  open_ground(
    marchers,
    [(5, :step_off), (55, :halt)],
    [left_wheel(9, 180, 200), left_wheel(25, 90, 200)],
  )
}

test "a column that marches through its own rear isn't ready" {
  expect_one_fault(
    crossing(60),
    "The column runs into itself on step 36: Rank 1, file 1 and Rank 16, file 1.",
  )
}

test "a column may cross its own path once its rear has gone by" { expect_ready(crossing(30)) }

test "those who meet are given by name, and Show goes to their step" {
  var plan = crossing(60)
  plan.ranks.members[0].name = "Zoe"
  plan.ranks.members[45].name = "Abe"
  tab = open_plan(plan)
  expect findings(tab) == ["The column runs into itself on step 36: Zoe and Abe."]
  open_section(tab, "Square")
  tab.click(css(".findings button", text: "Show"))
  expect tab.texts(css(".position b")) == ["Step 36"] and tab.is_visible("Close-up")
}
