import test_tabs { BrowserTab, css, role }
import ../page {
  attributes, chalked, enter, findings, heading, hold, on_step, one_wheel, open_plan, open_section,
  pull, steps,
}
import ../rules/pegs { pegged }
import ../rules/samples { open_ground, pegged_corner }

with test_tabs

fn sides(tab: BrowserTab) -> List<Text> { tab.texts(css(".side-label")) }

test "a corner follows the pointer, even beyond the square" {
  tab = open_plan(one_wheel(), "Square")
  pull(tab, 30.0, 20.0, 6.0, -12.0)
  tab.pointer_up()
  expect sides(tab) == ["30.0 m", "10.0 m", "37.9 m", "20.0 m"]
  expect tab.value("Width in meters") == "36"
}

test "pulling on a side makes a corner there" {
  tab = open_plan(one_wheel(), "Square")
  pull(tab, 15.0, 0.0, 0.0, 8.0)
  tab.pointer_up()
  expect sides(tab)[..3] == ["17.0 m", "17.0 m", "20.0 m"]
}

test "moving the start moves the finish, until Escape gives it up" {
  tab = open_plan(one_wheel(), "Square")
  pull(tab, 5.5, 15.0, 4.0, -2.0)
  expect attributes(tab, ".finish", "transform")[1] == "translate(1600 508) rotate(0)"
  tab.press("escape")
  tab.pointer_up()
  expect attributes(tab, ".finish", "transform")[1] == "translate(1200 708) rotate(0)"
  expect tab.is_disabled("Undo")
}

test "a typed size stretches the square, and a silly one doesn't" {
  tab = open_plan(one_wheel(), "Square")
  for depth in ["12.5", "0"] {
    enter(tab, "Depth in meters", depth)
    expect sides(tab) == ["30.0 m", "12.5 m", "30.0 m", "12.5 m"]
  }

  expect tab.texts(css(".findings li b")).has("Off the square when formed up:")
}

test "a landmark is added, moved by the keys and removed" {
  tab = open_plan(one_wheel(), "Square")
  tab.click("Add a fountain")
  tab.press_in(role(:button, "Fountain"), "left")
  tab.press("up")
  tab.type("Across", "100")
  expect attributes(tab, ".landmark", "transform") == ["translate(1450 950) rotate(0) scale(1)"]
  tab.click("Remove")
  expect tab.count(css(".landmark")) == 0
}

test "corners can be removed until there are three" {
  tab = open_plan(one_wheel(), "Square")
  for _ in 0..2 { tab.press_in(role(:button, "Corner 1"), "delete") }
  expect sides(tab) == ["20.0 m", "30.0 m", "36.1 m"]
}

test "the parade forms up facing the way that's set" {
  tab = open_plan(one_wheel(), "Square")
  tab.type("Form up facing", "180")
  expect attributes(tab, ".marcher", "transform")[3] == "translate(600 1380) rotate(180)"
}

test "Escape gives up a corner's drag after a command was deleted in the middle of its own" {
  tab = open_plan(one_wheel(), "Square")
  hold(tab, [on_step(25)])
  tab.press("delete")
  tab.pointer_up()
  pull(tab, 30.0, 20.0, -5.0, -5.0)
  tab.press("escape")
  tab.pointer_up()
  expect sides(tab) == ["30.0 m", "20.0 m", "30.0 m", "20.0 m"]
}

test "a command's drag that's cut short has no part in the next drag" {
  set_time_limit(120s)
  tab = open_plan(one_wheel(), "Square")
  tab.click("Add a tree")
  hold(tab, [on_step(25)])
  tab.press(each("ctrl+z", "right", "delete", "escape"))
  tab.pointer_up()
  if tab.is_visible("Close") { tab.click("Close") }
  before = (tab.stored(:local, "parade"), tab.value("Step"))

  pull(tab, 30.0, 20.0, -5.0, -5.0)
  expect tab.count(css(".lanes.dragging")) == 0
  tab.press("escape")
  tab.pointer_up()
  expect (tab.stored(:local, "parade"), tab.value("Step")) == before
  expect tab.count(css(".inspector")) == 0
}

test "the pegs are drawn where they are, with their commands' numbers" {
  tab = open_plan(pegged_corner())
  spots: List<Text> = ["translate(6754 5000) rotate(0)", "translate(6754 3250) rotate(0)"]
  expect tab.texts(css(".peg")) == ["2", "3"] and attributes(tab, ".planted", "transform") == spots
  open_section(tab, "Square")
  expect tab.texts(css(".peg")) == ["2", "3"]
  expect ["Peg 2", "Peg 3"].map(peg => tab.attribute(role(:button, peg), "transform") else "")
    == spots
  tab.click("Peg the route")
  expect tab.count(css(".peg")) == 0
}

test "the route follows a peg that's dragged, as far as it can" {
  set_time_limit(120s)
  tab = open_plan(pegged_corner(), "Square")
  pull(tab, 67.5, 32.5, 0.0, -7.5)
  expect steps(tab) == [5, 25, 67, 73]
  tab.pointer_up()
  expect steps(tab) == [5, 25, 67, 73] and heading(tab) == "Ready for parade"

  pull(tab, 67.5, 25.0, 3.5, 0.0)
  tab.pointer_up()
  expect steps(tab) == [5, 25, 67, 73] and heading(tab) == "1 thing to put right"
  expect findings(tab) == ["Halt on step 67 misses its peg by 3.5 m."]
  expect chalked(tab)[1] == "Peg 71.0 m east, 25.0 m south"
  expect tab.texts(css(".caution")) == ["The rehearsal found 1 fault in the route or the commands."]

  open_section(tab, "Square")
  tab.click("Peg the route")
  expect steps(tab) == [5, 25, 67, 73] and heading(tab) == "Ready for parade"
  expect chalked(tab) == [] and tab.count(css(".caution")) == 0
}

test "a peg stays where it is after a shaky press, a drag that's given up, or Delete" {
  tab = open_plan(pegged_corner(), "Square")
  pull(tab, 67.5, 32.5, 0.1, 0.1)
  tab.pointer_up()
  pull(tab, 67.5, 32.5, 0.0, -7.5)
  tab.press("escape")
  tab.pointer_up()
  tab.press_in(role(:button, "Peg 3"), "delete")
  expect steps(tab) == [5, 25, 55, 61] and tab.is_disabled("Undo")
}

test "a peg is nudged along the grid, however far away it is, and that's undone in one go" {
  set_time_limit(120s)
  tab = open_plan(pegged(open_ground(1, [(5, :step_off), (805, :halt)])), "Square")
  for _ in 0..3 { tab.press_in(role(:button, "Peg 2"), "left") }
  expect steps(tab) == [5, 803] and tab.is_focused(role(:button, "Peg 2"))
  expect chalked(tab) == ["Peg 562.0 m east, 50.0 m south"]
  tab.click("Undo")
  expect chalked(tab) == ["Peg 563.3 m east, 50.0 m south"] and tab.is_disabled("Undo")
}

test "a peg can't be dragged to where the route wouldn't fit" {
  set_time_limit(120s)
  tab = open_plan(
    pegged(open_ground(9, [(5, :step_off), (25, :halt), (1999, :left_turn)])),
    "Square",
  )
  pull(tab, 64.1, 50.0, 10.0, 0.0)
  tab.pointer_up()
  expect tab.is_visible("The pegged route wouldn't fit on the track.")
  expect steps(tab) == [5, 25, 1999] and tab.is_disabled("Undo")
}

test "a peg that's off the square is still in the drawing" {
  var plan = pegged_corner()
  plan.move_peg(2, Vector { x: 6750.0, y: 16_000.0 })
  tab = open_plan(plan, "Square")
  (board, peg) = (tab.bounding_box(css(".drawing-board")), tab.bounding_box(role(:button, "Peg 3")))
  expect peg.y + peg.height / 2.0 < board.y + board.height
}
