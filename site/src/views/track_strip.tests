import test_tabs { BrowserTab, css, wait }
import ../page { attributes, one_wheel, open_plan, small_plan }

with test_tabs

// The first and last step that something covers on the screen.
fn covered(tab: BrowserTab, target: Str) -> (Int, Int) {
  box = tab.bounding_box(target)
  x = box.x - tab.bounding_box(css(".lanes")).x
  (step_under(x + 1.0), step_under(x + box.width - 1.0))
}

test "each command is named with its step and its foot" {
  tab = open_plan(small_plan([(5, :step_off), (14, :right_wheel)]))
  expect attributes(tab, ".chip-call", "aria-label")
    == ["Step off, step 5, left foot", "Right wheel, step 14, right foot"]
}

test "the footprints alternate, and show when the ranks are moving" {
  prints = attributes(open_plan(one_wheel()), ".print", "class")
  expect prints[3..6] == ["print right halted", "print left full", "print right full"]
  expect prints[25..27] == ["print right full", "print left halted"]
}

test "commands, wheels and long strides line up with their steps" {
  tab = open_plan(one_wheel())
  expect covered(tab, css("#call-2")) == (23, 26)
  expect covered(tab, css("#call-2 .pin")) == (25, 25)
  expect covered(tab, css(".wheel")) == (10, 20)
  expect covered(tab, css(".rear")) == (10, 22)
  expect covered(tab, css(".strain", text: "Cy")) == (10, 19)
}

test "a click on the track goes to that step, and the track follows the march" {
  tab = open_plan(small_plan([(5, :step_off), (151, :halt)]))
  tab.point_at(css(".lanes"), F64(left_edge(12)) + 5.0, 80.0)
  tab.pointer_down()
  tab.pointer_up()
  expect tab.texts(css(".position b")) == ["Step 12"] and covered(tab, css(".playhead")) == (12, 12)
  tab.type("Step", "140")
  wait(100ms)
  expect 0.0 < tab.bounding_box(css(".playhead")).x < 1200.0
}
