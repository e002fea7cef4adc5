// Measuring as Finish or the card says has to find the spot.
import test_tabs { BrowserTab, css, open_tab, role }
import ./page { chalked }

with test_tabs

// Opens Finish, and reads a marcher's two measurements.
fn finish_of(tab: BrowserTab, name: Str) -> Text {
  tab.click(role(:tab, "Finish"))
  cells = tab.texts(css("tbody td")).filter(text => not text.is_empty())
  row = cells.find(name) else panic("everyone has a row")
  "{cells[row + 1]}, {cells[row + 2]}"
}

fn nudge(tab: BrowserTab, corner: Str, key: Str, meters: Int) {
  tab.click(role(:tab, "Square"))
  for _ in 0..meters * 2 { tab.press_in(role(:button, corner), key) }
}

test "moving the south-west corner changes no measurement" {
  set_time_limit(120s)
  tab = open_tab("/")
  tab.click("Peg the route")
  before = (finish_of(tab, "Joan Okafor"), chalked(tab))
  nudge(tab, "Corner 5", "left", 5)
  expect (finish_of(tab, "Joan Okafor"), chalked(tab)) == before
}
