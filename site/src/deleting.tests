// What Delete removes under Square, where both a command and a piece can be chosen.
import json
import test_tabs { BrowserTab, css, role }
import ./page {
  calls, drag, hold, on_ground, on_step, one_wheel, open_example, open_plan, open_section, pull,
}
import ./rules/pegs { pegged }
import ./rules/plan { Plan }
import ./rules/square { Landmark, Point }

with test_tabs

const wheel = "Left wheel, step 35, left foot"

// The corners, the landmarks and the commands.
fn counts(tab: BrowserTab) -> (Int, Int, Int) {
  (tab.count(css(".side-label")), tab.count(css(".landmark")), calls(tab).size)
}

test "Delete removes the tree, the corner or the fountain, and the wheel only if it came last" {
  set_time_limit(120s)
  tab = open_example("Square")
  tab.click(wheel)
  tab.click("Add a tree")
  for _ in 0..2 { tab.press("delete") }
  expect counts(tab) == (6, 7, 9)

  tab.click(wheel)
  pull(tab, 19.0, 0.0, 0.0, -1.0)
  tab.pointer_up()
  tab.press("delete")
  expect counts(tab) == (6, 7, 9)

  for target in [wheel, role(:button, "Fountain"), "Across"] { tab.click(target) }
  tab.press("delete")
  expect counts(tab) == (6, 6, 9) and not tab.is_visible(role(:button, "Fountain"))

  tab.click(css(`:nth-child(1 of [aria-label="Tree"])`))
  tab.click(wheel)
  tab.press("delete")
  expect counts(tab) == (6, 6, 8) and not calls(tab).has(wheel)
}

// Every corner, landmark and command, each by a name of its own.
fn everything(tab: BrowserTab) -> List<Text> {
  plan = json.decode<Plan>(tab.stored(:local, "parade") else "")
  plan.square.corners.map(corner => "Corner at {corner.x} {corner.y}")
    + plan.square.landmarks.map(landmark => Text(landmark.kind.label))
    + plan.track.calls.map(call => Text(call.drill.label))
}

table Way        | removes: Text? {
  click_command  | "Halt"
  key_command    | "Halt"
  touch_command  | "Halt"
  add_command    | "Eyes left"
  nudge_command  | "Left wheel"
  widen_wheel    | "Left wheel"
  click_landmark | "Flagpole"
  key_landmark   | "Flagpole"
  touch_landmark | "Flagpole"
  add_landmark   | "Tree"
  press_across   | "Fountain"
  click_corner   | "Corner at 0 0"
  pull_corner    | "Corner at 1500 300"
  key_corner     | "Corner at 1500 0"
  click_start    | none
  click_peg      | none
}

// A finger's drag leaves the focus where it was, until it's let go.
fn choose(tab: BrowserTab, way: Way) {
  match way {
    :click_command => tab.click(css("#call-2"))
    :key_command => tab.focus(css("#call-2"))
    :touch_command => drag(tab, [on_step(25), on_step(27)], press: :tap)
    :add_command => tab.click("Add Eyes left")
    :nudge_command => tab.click("Later")
    :widen_wheel => tab.type("Inside file's radius", "350")
    :click_landmark => tab.click(role(:button, "Flagpole"))
    :key_landmark => tab.focus(role(:button, "Flagpole"))
    :touch_landmark => drag(tab, [on_ground(25.0, 5.0), on_ground(27.0, 5.0)], press: :tap)
    :add_landmark => tab.click("Add a tree")
    :press_across => tab.click("Across")
    :click_corner => tab.click(role(:button, "Corner 1"))
    :pull_corner => {
      pull(tab, 15.0, 0.0, 0.0, 3.0)
      tab.pointer_up()
    }
    :key_corner => tab.press_in("Add a corner to side 1", "enter")
    :click_start => tab.click(role(:button, "Starting point"))
    :click_peg => tab.click(role(:button, "Peg 2"))
  }
}

test "however it was chosen, Delete removes just the last thing, and then nothing more" {
  set_time_limit(240s)
  var plan = pegged(one_wheel())
  plan.square.landmarks = [
    Landmark { kind: :fountain, at: Point { x: 2500, y: 1500 }, radius: 300 },
    Landmark { kind: :flagpole, at: Point { x: 2500, y: 500 }, radius: 100 },
    Landmark { kind: :memorial, at: Point { x: 500, y: 500 }, radius: 100 },
  ]
  tab = open_plan(plan, "Square")
  earlier: List<Text> = [css("#call-1"), role(:button, "Fountain")]
  for target in each(earlier, earlier.reversed()) { tab.click(target) }

  way = Way.all[each(0..Way.all.size)]
  choose(tab, way)
  before = everything(tab)
  expect way.removes is none or before.has(way.removes else "")
  for _ in 0..2 {
    tab.press("delete")
    expect everything(tab) == before.filter(name => way.removes != name)
  }
}

test "Delete leaves the chosen piece alone in a text field, and in another section" {
  tab = open_example("Square")
  tab.click("Add a tree")
  tab.press_in("Width in meters", "delete")
  open_section(tab, "Ranks")
  tab.press("delete")
  open_section(tab, "Square")
  expect counts(tab) == (6, 8, 9)
}

test "after Undo or Redo nothing is chosen, so Delete removes nothing" {
  tab = open_example("Square")
  tab.click(wheel)
  tab.click("Add a tree")
  for (button, landmarks) in [("Undo", 7), ("Redo", 8)] {
    tab.click(button)
    tab.press("delete")
    expect counts(tab) == (6, landmarks, 9)
    expect tab.count(css(`:is(.handle, .chip-call)[aria-pressed="true"]`)) == 0
  }
}

test "Backspace removes what has the focus, but not while a finger holds the other kind of thing" {
  set_time_limit(120s)
  tab = open_example("Square")
  tab.click(wheel)
  hold(tab, [on_ground(26.0, 11.5), on_ground(23.0, 11.5)], press: :tap)
  tab.press("backspace")
  tab.finger_up()
  expect counts(tab) == (6, 7, 9)

  tab.click(role(:button, "Fountain"))
  hold(tab, [on_step(35), on_step(37)], press: :tap)
  tab.press("backspace")
  tab.finger_up()
  expect counts(tab) == (6, 7, 9)

  tab.press_in(role(:button, "Memorial"), "backspace")
  expect counts(tab) == (6, 6, 9)
}
