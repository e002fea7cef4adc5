import test_tabs { css }
import ../page { calls, one_wheel, open_plan, open_section, small_plan }

with test_tabs

test "changing a command's foot moves it to that foot, and says so" {
  tab = open_plan(one_wheel(), "Tradition")
  tab.type("Foot for Halt", "Right foot")
  expect calls(tab)[2] == "Halt, step 26, right foot"
    and tab.is_visible("1 command moved later to fit.")
  tab.click("Undo")
  expect calls(tab)[2] == "Halt, step 25, left foot" and tab.value("Foot for Halt") == "left"
}

test "a longer warning pushes its command along, and those that it then crowds" {
  tab = open_plan(one_wheel(), "Tradition")
  tab.type("Steps of warning for Step off", "8 steps")
  expect calls(tab)
    == ["Step off, step 9, left foot", "Left wheel, step 13, left foot", "Halt, step 25, left foot"]
}

test "the marshal's own words and timing are used in the preview" {
  tab = open_plan(one_wheel(), "Tradition")
  tab.type("Warning for Halt", "Afdeling")
  tab.type("Word for Halt", "Holdt")
  tab.type("Steps to run on for Halt", "3 steps")
  open_section(tab, "Rehearsal")
  tab.type("Step", "25")
  expect tab.texts(css(".caption")) == ["Afdeling… Holdt!"]
  expect tab.count(css(".print.full")) == 24
}

test "the shortest and the longest warning and run-on can each be set" {
  tab = open_plan(one_wheel(), "Tradition")
  for (warning, run_on, width) in [("1 step", "0 steps", 2 * 26), ("8 steps", "4 steps", 13 * 26)] {
    tab.type("Steps of warning for Halt", warning)
    tab.type("Steps to run on for Halt", run_on)
    expect (tab.attribute(css("#call-2"), "style") else "").contains("width: {width}px")
  }
}

test "a preset replaces every rule" {
  tab = open_plan(one_wheel(), "Tradition")
  tab.click("American")
  expect tab.value("Warning for Left wheel") == "Column left"
    and tab.value("Foot for Halt") == "either"
}

test "a rule that can't be met is refused, and its field goes back" {
  tab = open_plan(small_plan([(2000, :right_wheel)]), "Tradition")
  tab.type("Foot for Right wheel", "Left foot")
  expect tab.is_visible("That would push a command off the end of the track.")
  expect tab.value("Foot for Right wheel") == "right"
}

test "a command that's pushed onto its twin's old step counts as moved" {
  tab = open_plan(small_plan([(3, :left_turn), (6, :left_turn)]), "Tradition")
  tab.type("Steps of warning for Left turn", "5 steps")
  expect tab.is_visible("2 commands moved later to fit.")
}

test "the warnings are shown whole in a window 1366 pixels wide" {
  tab = open_plan(one_wheel(), "Tradition")
  tab.resize(1366, 768)
  expect tab.count(css(".warning-words")) == 12
  expect not tab.overflows_horizontally(css("td:has(.warning-words)"))
  expect not tab.overflows_horizontally(css(".warning-words"))
}

test "no cell cuts off what's in it, at any width, and a laptop shows every column" {
  set_time_limit(120s)
  tab = open_plan(one_wheel(), "Tradition")
  for width in [390, 700, 800, 899, 900, 1024, 1280, 1366, 1536, 1920] {
    tab.resize(width, 768)
    expect not tab.overflows_horizontally(css(".rule-book :is(th, td, input)"))
    expect not tab.overflows_horizontally(css("html"))
    if width >= 1280 { expect not tab.overflows_horizontally(css(".rule-book")) }
  }
}
