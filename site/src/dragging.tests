// A drag is one change, which isn't made until it's let go.
import test_tabs { BrowserTab, css, open_tab, role }
import ./page { pull }

with test_tabs

fn open_square() -> BrowserTab {
  tab = open_tab("/")
  tab.resize(1280, 800)
  tab.click(role(:tab, "Square"))
  tab
}

fn corners(tab: BrowserTab) -> Int { tab.count(css(".side-label")) }

test "Escape gives up pulling out a corner, and one Undo takes back a whole pull" {
  set_time_limit(120s)
  tab = open_square()
  pull(tab, 19.0, 0.0, 0.0, -1.5)
  expect corners(tab) == 7
  tab.press("escape")
  tab.pointer_up()
  expect corners(tab) == 6 and tab.is_disabled("Undo")
  tab.reload()
  tab.click(role(:tab, "Square"))
  expect corners(tab) == 6

  pull(tab, 19.0, 0.0, 0.0, -1.5)
  tab.pointer_up()
  expect corners(tab) == 7
  tab.click("Undo")
  expect corners(tab) == 6 and tab.is_disabled("Undo")
  tab.click("Redo")
  expect corners(tab) == 7
  expect tab.attribute(role(:button, "Corner 2"), "transform") == "translate(1900 -150) rotate(0)"
}
