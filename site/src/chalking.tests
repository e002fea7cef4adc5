// Measuring as Finish or the card says has to find the spot.
import random
import test_tabs { BrowserTab, css, open_tab, role }
import ./page { chalked, finish_of, one_wheel, open_plan, open_section, small_plan }
import ./rules/pegs { pegged }
import ./rules/square { Point }
import ./rules/vector { Vector }

with test_tabs

fn nudge(tab: BrowserTab, corner: Str, key: Str, meters: Int) {
  open_section(tab, "Square")
  for _ in 0..meters * 2 { tab.press_in(role(:button, corner), key) }
}

// Where the mark is, under Square and on the card's map, as in "400 0".
fn marks(tab: BrowserTab) -> List<Text> {
  ["Square", "Calling card"].map(section => {
    open_section(tab, section)
    placing = tab.attribute(css("main .origin"), "transform") else ""
    Text(placing.cut(')').0.strip_prefix("translate(") else "")
  })
}

test "moving the south-west corner changes no measurement" {
  set_time_limit(120s)
  tab = open_tab("/")
  tab.click("Peg the route")
  pegs = chalked(tab)
  for meters in [0, 5] {
    nudge(tab, "Corner 5", "left", meters)
    expect marks(tab) == ["400 0", "400 0"] and chalked(tab) == pegs
    expect tab.texts(css("li:nth-child(5) .chalk")) == ["Peg 28.9 m east, 6.9 m south"]
    expect finish_of(tab, "Arthur Bell") == "11.2 m east, 8.0 m south"
    expect finish_of(tab, "Joan Okafor") == "11.2 m east, 6.9 m south"
    expect finish_of(tab, "Sam Whitlock") == "11.2 m east, 5.8 m south"
  }
}

test "the more northerly of two corners that tie is marked, until the other is further out" {
  set_time_limit(120s)
  tab = open_tab("/")
  tab.click("Peg the route")
  nudge(tab, "Corner 1", "right", 3)
  expect marks(tab) == ["700 0", "700 0"]
  expect finish_of(tab, "Joan Okafor") == "8.2 m east, 6.9 m south"

  nudge(tab, "Corner 1", "right", 1)
  expect marks(tab) == ["0 700", "0 700"]
  expect tab.texts(css("li:nth-child(5) .chalk")) == ["Peg 32.9 m east, 0.1 m north"]
  expect finish_of(tab, "Arthur Bell") == "15.2 m east, 1.0 m south"
  expect finish_of(tab, "Sam Whitlock") == "15.2 m east, 1.2 m north"
}

test "the card says where to measure from only if it has pegs" {
  tab = open_plan(pegged(one_wheel()))
  expect chalked(tab).size == 2 and tab.is_visible(css(".measuring"))
  for plan in [one_wheel(), pegged(small_plan([(5, :step_off)]))] {
    other = open_plan(plan)
    expect chalked(other) == [] and not other.is_visible(css(".measuring"))
  }
}

// Where someone gets to by following words such as "11.2 m east, 6.9 m south".
fn walk(from: Point, directions: Str) -> Vector? {
  var spot = from.spot()
  for leg in directions.split_text(", ") {
    [number, "m", way] = leg.words().list() else return none
    length = (try number.to_float()) * 100.0
    match way {
      "east" => spot.x += length
      "west" => spot.x -= length
      "south" => spot.y += length
      "north" => spot.y -= length
      else => return none
    }
  }

  spot
}

// The figures are to the nearest 10 cm.
fn is_near(found: Vector?, x: F64, y: F64) -> Bool {
  found is some(spot) and (spot.x - x).abs() <= 5.0 and (spot.y - y).abs() <= 5.0
}

test "whatever the square's shape, measuring as the page says finds the spot" {
  set_time_limit(240s)

  // The corners are drawn from a few lines on each side of the route, so that they often tie.
  var plan = pegged(one_wheel()), rng = random.new(each(0..16))
  corners = List.filled_by(5, _ => Point { x: rng.below(5) * 700, y: rng.below(5) * 700 })
  plan.square.corners = corners
  tab = open_plan(plan)

  cy = finish_of(tab, "Cy")
  named = [0, 1, 2, 3, 4].filter(i => tab.has_text(css(".finish-report"), "from Corner {i + 1}"))
  expect named.size == 1
  from = corners[named[0]]
  expect is_near(walk(from, cy), 1300.0, 708.0)
  expect marks(tab) == ["{from.x} {from.y}", "{from.x} {from.y}"]

  pegs = chalked(tab).map(line => walk(from, line.strip_prefix("Peg ") else ""))
  expect tab.has_text(css(".calling-card"), "from Corner {named[0] + 1}")
  expect pegs is [wheel, halt] and is_near(wheel, 1200.0, 1500.0) and is_near(halt, 1200.0, 708.0)
}
