// A press that comes straight after typing, with no Enter in between.
import test_tabs { BrowserTab, css, open_tab, role, wait }
import ./page { Press, calls, middle_of, press_on, pull, steps }

with test_tabs

fn open_example(section: Str, chosen: Int) -> BrowserTab {
  tab = open_tab("/")
  tab.resize(1280, 800)
  tab.click(role(:tab, section))
  tab.click(css("#call-{chosen}"))
  tab
}

fn footprint(step: Int) -> Text { css(".print:nth-of-type({step})") }

test "a click on the track sets the typed wait, and goes to the step that was clicked" {
  tab = open_example("Rehearsal", 0)
  tab.type("Wait in seconds", "30")
  press_on(tab, footprint(15), each(Press.click, :tap))
  expect steps(tab) == [55, 59, 75, 85, 99, 119, 134, 141, 147]
  expect tab.value("Step") == "15" and tab.is_visible("Rehearse")
  tab.click("Add Eyes left")
  expect calls(tab)[0] == "Eyes left, step 15, left foot"
}

test "so it does after a typed step" {
  tab = open_example("Rehearsal", 0)
  tab.type("On step", "61")
  press_on(tab, footprint(15), each(Press.click, :tap))
  expect calls(tab).has("Step off, step 61, left foot") and tab.value("Step") == "15"
}

test "Pause sets the typed wait, and stops the preview where it is" {
  tab = open_example("Rehearsal", 0)
  tab.click("Rehearse")
  tab.type("Wait in seconds", "10")
  press_on(tab, "Pause", each(Press.click, :tap))
  wait(2s)
  expect steps(tab)[0] == 19 and tab.value("Step") == "5" and tab.is_visible("Rehearse")
}

test "the fountain can be dragged straight after a step is typed" {
  tab = open_example("Square", 8)
  tab.type("On step", "101")
  pull(tab, 26.0, 11.5, -3.0, 0.0)
  tab.pointer_up()
  expect steps(tab)[8] == 101
  expect tab.attribute(role(:button, "Fountain"), "transform") == "translate(2300 1150) rotate(0)"
}
