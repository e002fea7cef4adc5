// Measuring as Finish or the card says has to find the spot.
import test_tabs { BrowserTab, css, open_tab, role }
import ./page { chalked, one_wheel, open_plan }
import ./rules/pegs { pegged }
import ./rules/square { Point }
import ./rules/vector { Vector }

with test_tabs

// Opens Finish, and reads a marcher's two measurements.
fn finish_of(tab: BrowserTab, name: Str) -> Text {
  tab.click(role(:tab, "Finish"))
  cells = tab.texts(css("tbody td")).filter(text => not text.is_empty())
  row = cells.find(name) else panic("everyone has a row")
  "{cells[row + 1]}, {cells[row + 2]}"
}

fn nudge(tab: BrowserTab, corner: Str, key: Str, meters: Int) {
  tab.click(role(:tab, "Square"))
  for _ in 0..meters * 2 { tab.press_in(role(:button, corner), key) }
}

test "moving the south-west corner changes no measurement" {
  set_time_limit(120s)
  tab = open_tab("/")
  tab.click("Peg the route")
  before = (finish_of(tab, "Joan Okafor"), chalked(tab))
  nudge(tab, "Corner 5", "left", 5)
  expect (finish_of(tab, "Joan Okafor"), chalked(tab)) == before
}

// Corners are drawn from a few lines on each side of the route, so that they often tie.
type Line = Int where 0 <= it <= 5

// Where someone gets to by following words such as "11.2 m east, 6.9 m south".
fn walk(from: Point, directions: Str) -> Vector? {
  var spot = from.spot()
  for leg in directions.split_text(", ") {
    [number, "m", way] = leg.words().list() else return none
    length = (try number.to_float()) * 100.0
    match way {
      "east" => spot.x += length
      "west" => spot.x -= length
      "south" => spot.y += length
      "north" => spot.y -= length
      else => return none
    }
  }

  spot
}

// The figures are to the nearest 10 cm.
fn is_near(found: Vector?, x: F64, y: F64) -> Bool {
  found is some(spot) and (spot.x - x).abs() <= 5.0 and (spot.y - y).abs() <= 5.0
}

test "whatever the square's shape, measuring as the page says finds the spot" (
  drawn: [(Line, Line); 5],
) {
  set_time_limit(240s)
  var plan = pegged(one_wheel())
  corners = drawn.map(((x, y)) => Point { x: x * 700 - 700, y: y * 700 - 700 })
  plan.square.corners = corners
  tab = open_plan(plan)

  cy = finish_of(tab, "Cy")
  named = [0, 1, 2, 3, 4].filter(i => tab.has_text(css(".finish-report"), "from Corner {i + 1}"))
  expect named.size == 1
  from = corners[named[0]]
  expect is_near(walk(from, cy), 1300.0, 708.0)

  pegs = chalked(tab).map(line => walk(from, line.strip_prefix("Peg ") else ""))
  expect tab.has_text(css(".calling-card"), "from Corner {named[0] + 1}")
  expect pegs is [wheel, halt] and is_near(wheel, 1200.0, 1500.0) and is_near(halt, 1200.0, 708.0)
}
