// A drag is one change, which isn't made until it's let go.
import test_tabs { BrowserTab, css, role }
import ./page {
  choose_command, hold, middle_of, open_example, open_plan, open_section, pull, small_plan,
  two_steps,
}
import ./rules/pegs { pegged }
import ./rules/square { Landmark, Point }

with test_tabs

fn corners(tab: BrowserTab) -> Int { tab.count(css(".side-label")) }

test "Escape gives up pulling out a corner, and one Undo takes back a whole pull" {
  set_time_limit(120s)
  tab = open_example("Square")
  pull(tab, 19.0, 0.0, 0.0, -1.5)
  expect corners(tab) == 7
  tab.press("escape")
  tab.pointer_up()
  expect corners(tab) == 6 and tab.is_disabled("Undo")
  tab.reload()
  open_section(tab, "Square")
  expect corners(tab) == 6

  pull(tab, 19.0, 0.0, 0.0, -1.5)
  tab.pointer_up()
  expect corners(tab) == 7
  tab.click("Undo")
  expect corners(tab) == 6 and tab.is_disabled("Undo")
  tab.click("Redo")
  expect corners(tab) == 7
  expect tab.attribute(role(:button, "Corner 2"), "transform") == "translate(1900 -150) rotate(0)"
}

type Ending = escape | interrupted | undone

test "whatever is dragged, nothing is saved until it's let go, and then it's one change" {
  set_time_limit(240s)
  var plan = pegged(small_plan([(5, :step_off), (13, :left_wheel), (29, :halt)]))
  plan.square.landmarks = [Landmark { kind: :tree, at: Point { x: 2500, y: 500 }, radius: 100 }]
  tab = open_plan(plan, "Square")
  before = tab.stored(:local, "parade")
  (kind, ending) = (each(".handle", ".chip-call"), each(Ending.escape, :interrupted, :undone))

  expect tab.count(css(kind)) >= 3
  for index in 1..=tab.count(css(kind)) {
    spot = middle_of(tab, css(":nth-child({index} of {kind})"))
    hold(tab, [spot, spot.moved(two_steps, down: 20.0)], press: :tap)
    expect tab.stored(:local, "parade") == before

    if ending == :escape { tab.press("escape") }
    if ending == :interrupted { tab.cancel_touch() } else { tab.finger_up() }
    if ending == :undone {
      expect tab.stored(:local, "parade") != before
      tab.click("Undo")
    }

    expect tab.stored(:local, "parade") == before and tab.is_disabled("Undo") and corners(tab) == 4
  }
}

test "a click on a side's length adds a corner, and so does Enter" {
  tab = open_example("Square")
  tab.click("Add a corner to side 1")
  tab.press_in("Add a corner to side 1", "enter")
  expect tab.texts(css(".side-label"))[..3] == ["7.5 m", "7.5 m", "15.0 m"] and corners(tab) == 8
  for _ in 0..2 { tab.click("Undo") }
  expect corners(tab) == 6 and tab.is_disabled("Undo")
}

test "a pull that's given up leaves no corner chosen for Delete" {
  tab = open_example("Square")
  choose_command(tab, 3)
  pull(tab, 19.0, 0.0, 0.0, -1.5)
  tab.press("escape")
  tab.pointer_up()
  tab.press("delete")
  expect corners(tab) == 6 and tab.is_disabled("Undo")
}

test "a square that has 24 corners gets no more from a pull on its side" {
  set_time_limit(120s)
  tab = open_example("Square")
  for last_side in 6..=24 { tab.press_in("Add a corner to side {last_side}", "enter") }
  expect corners(tab) == 24
  pull(tab, 19.0, 0.0, 0.0, -1.5)
  tab.pointer_up()
  expect corners(tab) == 24
  tab.click("Undo")
  expect corners(tab) == 23
}
