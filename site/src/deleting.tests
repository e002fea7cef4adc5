// What Delete removes under Square, where both a command and a piece can be chosen.
import test_tabs { BrowserTab, css, open_tab, role }
import ./page { calls, pull }

with test_tabs

const wheel = "Left wheel, step 35, left foot"

fn open_square() -> BrowserTab {
  tab = open_tab("/")
  tab.resize(1280, 800)
  tab.click(role(:tab, "Square"))
  tab
}

// The corners, the landmarks and the commands.
fn counts(tab: BrowserTab) -> (Int, Int, Int) {
  (tab.count(css(".side-label")), tab.count(css(".landmark")), calls(tab).size)
}

test "Delete removes the tree, the corner or the fountain, and the wheel only if it came last" {
  set_time_limit(120s)
  tab = open_square()
  tab.click(wheel)
  tab.click("Add a tree")
  for _ in 0..2 { tab.press("delete") }
  expect counts(tab) == (6, 7, 9)

  tab.click(wheel)
  pull(tab, 19.0, 0.0, 0.0, -1.0)
  tab.pointer_up()
  tab.press("delete")
  expect counts(tab) == (6, 7, 9)

  for target in [wheel, role(:button, "Fountain"), "Across"] { tab.click(target) }
  tab.press("delete")
  expect counts(tab) == (6, 6, 9) and not tab.is_visible(role(:button, "Fountain"))

  tab.click(css(`:nth-child(1 of [aria-label="Tree"])`))
  tab.click(wheel)
  tab.press("delete")
  expect counts(tab) == (6, 6, 8) and not calls(tab).has(wheel)
}
