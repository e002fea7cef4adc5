import test_tabs { BrowserTab, css, role }
import ../page { attributes, one_wheel, open_plan }
import ./track_lanes { left_edge }

with test_tabs

fn open_square() -> BrowserTab {
  tab = open_plan(one_wheel())
  tab.click(role(:tab, "Square"))
  tab
}

fn sides(tab: BrowserTab) -> List<Text> { tab.texts(css(".side-label")) }

// Takes hold of whatever is at a spot on the ground, and moves it. All of these are in meters.
fn pull(tab: BrowserTab, x: F64, y: F64, east: F64, south: F64) {
  tab.point_at(css(".drawing-board"), x * 100.0, y * 100.0)
  tab.pointer_down()
  for part in [0.5, 1.0] {
    tab.point_at(css(".drawing-board"), (x + east * part) * 100.0, (y + south * part) * 100.0)
  }
}

test "a corner follows the pointer, even beyond the square" {
  tab = open_square()
  pull(tab, 30.0, 20.0, 6.0, -12.0)
  tab.pointer_up()
  expect sides(tab) == ["30.0 m", "10.0 m", "37.9 m", "20.0 m"]
  expect tab.value("Width in meters") == "36"
}

test "pulling on a side makes a corner there" {
  tab = open_square()
  pull(tab, 15.0, 0.0, 0.0, 8.0)
  tab.pointer_up()
  expect sides(tab)[..3] == ["17.0 m", "17.0 m", "20.0 m"]
}

test "moving the start moves the finish, until Escape gives it up" {
  tab = open_square()
  pull(tab, 5.5, 15.0, 4.0, -2.0)
  expect attributes(tab, ".finish", "transform")[1] == "translate(1600 508) rotate(0)"
  tab.press("escape")
  tab.pointer_up()
  expect attributes(tab, ".finish", "transform")[1] == "translate(1200 708) rotate(0)"
  expect tab.is_disabled("Undo")
}

test "a typed size stretches the square, and a silly one doesn't" {
  tab = open_square()
  for depth in ["12.5", "0"] {
    tab.type("Depth in meters", depth)
    tab.press("enter")
    expect sides(tab) == ["30.0 m", "12.5 m", "30.0 m", "12.5 m"]
  }

  expect tab.texts(css(".findings li b")).has("Off the square when formed up:")
}

test "a landmark is added, moved by the keys and removed" {
  tab = open_square()
  tab.click("Add a fountain")
  tab.press_in(role(:button, "Fountain"), "left")
  tab.press("up")
  tab.type("Across", "100")
  expect attributes(tab, ".landmark", "transform") == ["translate(1450 950) rotate(0) scale(1)"]
  tab.click("Remove")
  expect tab.count(css(".landmark")) == 0
}

test "corners can be removed until there are three" {
  tab = open_square()
  for _ in 0..2 { tab.press_in(role(:button, "Corner 1"), "delete") }
  expect sides(tab) == ["20.0 m", "30.0 m", "36.1 m"]
}

test "the parade forms up facing the way that's set" {
  tab = open_square()
  tab.type("Form up facing", "180")
  expect attributes(tab, ".marcher", "transform")[3] == "translate(600 1380) rotate(180)"
}

fn hold_the_halt(tab: BrowserTab) {
  tab.point_at(css(".lanes"), F64(left_edge(25)) + 5.0, 20.0)
  tab.pointer_down()
}

test "Escape gives up a corner's drag after a command was deleted in the middle of its own" {
  tab = open_square()
  hold_the_halt(tab)
  tab.press("delete")
  tab.pointer_up()
  pull(tab, 30.0, 20.0, -5.0, -5.0)
  tab.press("escape")
  tab.pointer_up()
  expect sides(tab) == ["30.0 m", "20.0 m", "30.0 m", "20.0 m"]
}

test "a command's drag that's cut short has no part in the next drag" {
  set_time_limit(120s)
  tab = open_square()
  tab.click("Add a tree")
  hold_the_halt(tab)
  tab.press(each("ctrl+z", "right", "delete", "escape"))
  tab.pointer_up()
  if tab.is_visible("Close") { tab.click("Close") }
  before = (tab.stored(:local, "parade"), tab.value("Step"))

  pull(tab, 30.0, 20.0, -5.0, -5.0)
  expect tab.count(css(".lanes.dragging")) == 0
  tab.press("escape")
  tab.pointer_up()
  expect (tab.stored(:local, "parade"), tab.value("Step")) == before
  expect tab.count(css(".inspector")) == 0
}
