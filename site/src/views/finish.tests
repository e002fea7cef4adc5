import test_tabs { css }
import ../page { one_wheel, open_plan, small_plan }
import ../rules/square { Point }

with test_tabs

test "each marcher's finish is measured from the north-west corner" {
  // The middle goes 13.2 m. The outside file goes a quarter of a circle of 1 m further.
  var plan = one_wheel()
  plan.square.corners[0] = Point { x: -200, y: -100 }
  cells = open_plan(plan, "Finish").texts(css("tbody td")).filter(text => not text.is_empty())
  expect cells.size == 6 * 7
  expect cells[14..21]
    == ["Cy", "15.0 m east", "8.1 m south", "north", "14.8 m", "75 cm, too long", "70 cm"]
  expect cells[21..28] == ["Dee", "13.0 m east", "9.3 m south", "north", "11.6 m", "60 cm", "none"]
}

test "a stride of exactly the limit isn't too long, and one centimeter more is" {
  var plan = one_wheel()
  plan.ranks.members[2].limit = 75
  plan.ranks.members[5].limit = 74
  cells = open_plan(plan, "Finish").texts(css("tbody td")).filter(text => text.starts_with("75 cm"))
  expect cells == ["75 cm", "75 cm", "75 cm, too long"]
}

test "a parade that never halts has no real finish" {
  tab = open_plan(small_plan([(5, :step_off)]), "Finish")
  expect tab.is_visible("The parade never halts, so this is only where the preview leaves it.")
  expect tab.has_text(css(".finish-report"), "Measure from Corner 1")
}
