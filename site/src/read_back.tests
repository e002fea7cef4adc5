// No claim reaches a view, so these put awkward parades on the page and read them back.
import test_tabs { css }
import ./page { calls, open_plan, open_section, small_plan }
import ./rules/drill { Drill }
import ./rules/plan { Plan }
import ./rules/track { Call }
import ./rules/tradition { Footing, Rule }

with test_tabs

// Every command, packed as closely as its rule allows. Each has its own words, so that a mix-up
// shows, and the three variants give each of them every footing.
fn crowded_plan(variant: Int) -> Plan {
  var plan = small_plan([])
  for i, drill in Drill.all {
    rule = Rule {
      warning: "Ready {drill.name}",
      word: "Now {drill.name}",
      footing: Footing.all[(i + variant) % 3],
      warning_steps: (i * 3 + variant) % 8 + 1,
      run_on_steps: (i + variant * 2) % 5,
    }

    plan.track = plan.track.under(plan.track.tradition.with_rule(drill, rule))
    _ = plan.track.add(Call { step: 1, drill })
  }

  plan
}

fn foot_on(step: Int) -> Str {
  if step % 2 == 1 { "Left" } else { "Right" }
}

test "the track, the caption and the card give each command's words, step and foot" {
  set_time_limit(120s)
  plan = crowded_plan(each(0..3))
  placed = plan.track.calls
  tab = open_plan(plan)
  expect calls(tab) == placed.map(
    call => "{call.drill.label}, step {call.step}, {foot_on(call.step).lower_ascii()} foot"
  )
  expect tab.texts(css(".chip-call .pin"))
    == placed.map(call => Text(foot_on(call.step).first_bytes(1)))
  expect tab.texts(css(".chip-call .lead")) == placed.map(call => "Ready {call.drill.name}")

  var card = List<Text>(), last_word = 0
  for call in placed {
    (warning, word) = ("Ready {call.drill.name}…", "Now {call.drill.name}")
    warned = call.step - plan.track.tradition.rule(call.drill).warning_steps
    for (step, caption) in [(warned, warning), (call.step, "{warning} {word}!")] {
      tab.type("Step", "{step}")
      expect tab.texts(css(".caption")) == [caption]
    }

    card.push("{warned - last_word} {warning} {call.step - last_word} {word}")
    last_word = call.step
  }

  open_section(tab, "Calling card")
  expect tab.texts(css(".spoken")) == card
  expect tab.texts(css(".footing")) == placed.map(call => "{foot_on(call.step)} {call.step}")
}

// Each limit is this far above the longest stride that its place needs, so that all are on the
// edge.
const edge_cases: List<List<Int?>> = [
  [0, 0, 0, 0, none, 0],
  [-1, 0, -1, 0, none, 1],
  [0, -1, none, -1, 1, -1],
]

test "every section names just those who are asked for too much" {
  set_time_limit(120s)
  (margins, is_left) = (edge_cases[each(0..3)], each(true, false))
  var plan = small_plan([
    (5, :step_off),
    (10, if is_left { :left_wheel } else { :right_wheel }),
    (29, :halt),
  ])
  plan.square.start.y = if is_left { 1500 } else { 500 }
  outside = if is_left { 2 } else { 0 }
  var over = List<Text>()
  for member, margin in margins {
    needed = if member % 3 == outside { 75 } else { 60 }
    plan.ranks.members[member].limit = margin.map(it => needed + it)
    if (margin else 0) < 0 { over.push(plan.ranks.members[member].name) }
  }

  tab = open_plan(plan)
  expect tab.texts(css(".too-long b")) == over
  expect tab.is_visible("Ready for parade") == over.is_empty()
  expect tab.count(css(".overstride")) == over.size
  banded = tab.texts(css(".strain"))
    .flat_map(names => names.split_text(", ").list().map(name => Text(name)))
  expect plan.ranks.members.all(member => banded.has(member.name) == over.has(member.name))

  open_section(tab, "Ranks")
  for member in 0..6 {
    expect tab.count(css(".over #name-{member}")) == Int(over.has(plan.ranks.members[member].name))
  }

  open_section(tab, "Finish")
  expect tab.texts(css("tbody tr:has(.danger) td"))
      .filter(text => plan.ranks.members.any(it => it.name == text))
    == over

  open_section(tab, "Calling card")
  expect tab.texts(css(".caution b")) == over
}
