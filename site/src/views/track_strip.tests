import test_tabs { BrowserTab, css, open_tab, wait }
import ../page { attributes, calls, hold, on_step, one_wheel, open_plan, point_at, small_plan }

with test_tabs

// The first and last step that something covers on the screen.
fn covered(tab: BrowserTab, target: Str) -> (Int, Int) {
  box = tab.bounding_box(target)
  x = box.x - tab.bounding_box(css(".lanes")).x
  (step_under(x + 1.0), step_under(x + box.width - 1.0))
}

test "each command is named with its step and its foot" {
  tab = open_plan(small_plan([(5, :step_off), (14, :right_wheel)]))
  expect calls(tab) == ["Step off, step 5, left foot", "Right wheel, step 14, right foot"]
}

test "the footprints alternate, and show when the ranks are moving" {
  tab = open_plan(one_wheel())
  expect attributes(tab, ".print", "y")[..2] == ["12", "31"]  // The left foot's row is the upper.
  prints = attributes(tab, ".print", "class")
  expect prints[3..6] == ["print right halted", "print left full", "print right full"]
  expect prints[25..27] == ["print right full", "print left halted"]
}

test "commands, wheels and long strides line up with their steps" {
  tab = open_plan(one_wheel())
  expect covered(tab, css("#call-2")) == (23, 26)
  expect covered(tab, css("#call-2 .pin")) == (25, 25)
  expect covered(tab, css(".wheel")) == (10, 20)
  expect covered(tab, css(".rear")) == (10, 22)
  expect covered(tab, css(".strain", text: "Cy")) == (10, 19)
}

test "a click on the track goes to that step, and the track follows the march" {
  tab = open_plan(small_plan([(5, :step_off), (151, :halt)]))
  tab.point_at(css(".lanes"), F64(left_edge(12)) + 5.0, 80.0)
  tab.pointer_down()
  tab.pointer_up()
  expect tab.texts(css(".position b")) == ["Step 12"] and covered(tab, css(".playhead")) == (12, 12)
  tab.type("Step", "140")
  wait(100ms)
  expect 0.0 < tab.bounding_box(css(".playhead")).x < 1200.0
}

test "a command that's added falls on its own foot, clear of the others" {
  tab = open_plan(small_plan([]))
  tab.click("Add Step off")
  tab.click("Add Halt")
  tab.type("Step", "15")
  tab.click("Add Right wheel")
  expect calls(tab) == [
    "Step off, step 5, left foot",
    "Halt, step 9, left foot",
    "Right wheel, step 16, right foot",
  ]
  expect attributes(tab, ".chip-call.unheeded", "id") == ["call-2"]
}

test "the arrow keys move a command from one of its steps to the next, past its neighbors" {
  tab = open_plan(small_plan([(5, :step_off), (9, :left_wheel), (15, :halt)]))
  tab.press_in(css("#call-1"), "right")
  expect calls(tab)[1] == "Left wheel, step 11, left foot"
  tab.press("right")
  tab.press("right")
  expect calls(tab)[1..] == ["Halt, step 15, left foot", "Left wheel, step 21, left foot"]
  tab.press("delete")
  tab.press("delete")
  expect calls(tab) == ["Step off, step 5, left foot", "Halt, step 15, left foot"]
}

// The wheel is held by its warning, two steps before its word.
fn hold_wheel(tab: BrowserTab, over: Int) { hold(tab, [7, 14, over - 2].map(on_step)) }

test "a dragged command lands on its foot, and one Undo takes it back" {
  tab = open_plan(one_wheel())
  hold_wheel(tab, 32)
  tab.pointer_up()
  expect calls(tab)[1..] == ["Halt, step 25, left foot", "Left wheel, step 33, left foot"]
  expect tab.is_focused(css(`#call-2[aria-pressed="true"]`))
  tab.click("Undo")
  expect calls(tab)[1] == "Left wheel, step 9, left foot" and tab.is_disabled("Undo")
}

test "Escape gives up a drag, and so does any other change" {
  key = each("escape", "delete")
  tab = open_plan(one_wheel())
  hold_wheel(tab, 32)
  tab.press(key)
  point_at(tab, on_step(16))
  tab.pointer_up()
  wheel: List<Text> = if key == "escape" { ["Left wheel, step 9, left foot"] } else { [] }
  expect calls(tab) == ["Step off, step 5, left foot"] + wheel + ["Halt, step 25, left foot"]
}

test "changes are undone, redone and kept after a reload" {
  tab = open_plan(small_plan([]))
  tab.click("Add Step off")
  tab.click("Add Halt")
  tab.click("Undo")
  tab.click("Undo")
  tab.click("Redo")
  tab.press("delete")
  tab.reload()
  expect calls(tab) == ["Step off, step 5, left foot"]
}

test "another tab's change shows here, and can't be undone or mistaken for the chosen command" {
  first = open_plan(small_plan([(15, :halt)]))
  second = open_tab("/")
  first.click("Add Left turn")
  second.click("Add Step off")
  first.press("delete")
  expect calls(first).size == 3 and calls(first) == calls(second) and first.is_disabled("Undo")
}

test "Delete removes the command that has the focus, and not one that was chosen before" {
  tab = open_plan(one_wheel())
  tab.click("Step off, step 5, left foot")
  for key in ["tab", "tab", "delete"] { tab.press(key) }
  expect calls(tab) == ["Step off, step 5, left foot", "Left wheel, step 9, left foot"]
}

test "no key changes a command other than the one that has the focus, even if it's repeated" {
  set_time_limit(120s)
  key = each("delete", "backspace", "left", "right")
  tab = open_plan(small_plan([(7, :step_off), (19, :eyes_left), (31, :halt)]))
  before = calls(tab)
  for (chosen, focused) in [(0, 1), (1, 1), (2, 0), (0, 2)] {
    tab.press_in(css("#call-{chosen}"), "enter")
    tab.press_in(css("#call-{focused}"), key)
    tab.press(key)
    expect before.filter(call => not calls(tab).has(call)) == [before[focused]]
    while not tab.is_disabled("Undo") { tab.click("Undo") }
  }
}

test "the track draws just the steps that the preview can reach, however the parade ends" {
  tab = open_plan(
    each(small_plan([]), small_plan([(5, :step_off)]), one_wheel(), small_plan([(71, :halt)]))
  )
  expect tab.attribute("Step", "max") == "{tab.count(css(".print"))}"
}

test "a click on the last step that's drawn is where the next command goes" {
  tab = open_plan(small_plan([]))
  last = tab.count(css(".print"))
  tab.point_at(css(".lanes"), F64(left_edge(last)) + 5.0, 80.0)
  tab.pointer_down()
  tab.pointer_up()
  tab.click("Add Left turn")
  expect calls(tab) == ["Left turn, step {last}, right foot"]
}
