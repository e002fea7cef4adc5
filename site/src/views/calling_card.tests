import test_tabs { css, role }
import ../page { one_wheel, open_plan, open_section, small_plan }
import ../rules/example
import ../rules/pegs { pegged }
import ../rules/plan { Plan }
import ../rules/samples { open_ground, pegged_corner }
import ../rules/square { Point }
import ../rules/track { Call }
import ../rules/vector { Vector }

with test_tabs

test "the card counts from each word to the next warning and word, and gives the foot" {
  tab = open_plan(small_plan([(5, :step_off), (14, :right_wheel), (31, :halt)]), "Calling card")
  expect tab.texts(css(".spoken"))
    == ["1 By the left, quick… 5 March", "7 Right… 9 Wheel", "15 Parade… 17 Halt"]
  expect tab.texts(css(".footing")) == ["Left 5", "Right 14", "Left 31"]
  expect tab.texts(css(".remark")).has("90° right, inside radius 3.0 m")
  expect tab.texts(css(".particulars"))
    == ["6 on parade, 3 abreast, facing east · 120 steps a minute · 60 cm stride"]
}

test "the card says what's still wrong" {
  tab = open_plan(
    small_plan([(5, :step_off), (9, :left_wheel), (25, :halt), (31, :halt)]),
    "Calling card",
  )
  expect tab.texts(css(".remark strong, .caution")) == [
    "Not obeyed: the ranks are at the halt",
    "Cy is asked for too long a stride on steps 10–19.",
    "The rehearsal found 1 fault in the route or the commands.",
  ]
}

test "the card says where a wheel is cut short, on that wheel's line alone" {
  tab = open_plan(
    open_ground(9, [(5, :step_off), (10, :right_wheel), (23, :left_wheel), (27, :halt)]),
    "Calling card",
  )
  expect tab.texts(css(".remark")).filter(remark => remark != "")
    == ["90° right, inside radius 3.0 m", "90° left, inside radius 3.0 m. Cut short at 44°"]
}

test "a wait of 10 seconds or more is given beside the boxes, but not a time on the move" {
  // At 108 steps a minute, 18 steps take 10 seconds, and 17 take 9.4.
  tab = open_plan(
    open_ground(9, [
      (5, :step_off), (45, :halt), (62, :left_turn), (80, :right_turn), (197, :halt),
    ]),
    "Calling card",
  )
  lines = List.filled_by(5, i => tab.texts(css(".calling-card li:nth-child({i + 1}) .wait")))
  expect lines == [[], [], [], ["Wait 0:10"], ["Wait 1:05"]]
  expect tab.texts(css(".spoken"))[3] == "16 Right… 18 Turn"
  expect tab.texts(css("li:nth-child(5) .remark")) == ["Not obeyed: the ranks are at the halt"]
}

test "a pegged command's line gives its peg" {
  tab = open_plan(pegged(example.memorial_parade()), "Calling card")
  lines = List.filled_by(9, i => tab.texts(css(".calling-card li:nth-child({i + 1}) .chalk")))
  expect lines.map(line => line.size) == [0, 1, 1, 1, 1, 1, 1, 0, 0]
  expect lines[1] == ["Peg 7.8 m east, 16.5 m south"]
  expect lines[3] == ["Peg 28.9 m east, 16.5 m south"]
}

test "a peg is measured from the north-west corner, and a miss is marked on its line alone" {
  var plan = pegged_corner()
  plan.square.corners[0] = Point { x: -1000, y: -200 }
  plan.move_peg(2, Vector { x: 7100.0, y: 3250.0 })
  tab = open_plan(plan, "Calling card")
  expect tab.texts(css(".chalk"))
    == ["Peg 77.5 m east, 52.0 m south", "Peg 81.0 m east, 34.5 m south"]
  expect tab.texts(css(".missed")) == ["Halt on step 55 misses its peg by 3.5 m."]
  expect tab.count(css("li:nth-child(3) .missed")) == 1
}

test "the pegged example fits one A4 sheet" {
  // That's 794 by 1123 pixels, less margins of 2 cm.
  tab = open_plan(pegged(example.memorial_parade()), "Calling card")
  tab.resize(642, 971)
  tab.set_printing(true)
  card = tab.bounding_box(css(".calling-card"))
  expect tab.count(css(".chalk")) == 6 and card.y + card.height <= 971.0
}

test "the card takes the parade's name, and says when it's empty" {
  tab = open_plan(small_plan([]), "Calling card")
  tab.type("Name of the parade", "Anzac Day")
  expect tab.texts(css(".calling-card h2")) == ["Anzac Day"]
  expect tab.is_visible("There are no commands on the track yet.")
}

test "printing gives the card alone, even from the rehearsal" {
  tab = open_plan(one_wheel(), each("Calling card", "Rehearsal"))
  expect tab.is_visible(css(".masthead")) and tab.is_visible(css(".sidebar"))
  tab.set_printing(true)
  expect tab.is_visible(css(".calling-card"))
  expect not tab.is_visible(css(".masthead")) and not tab.is_visible(css(".sidebar"))
}

test "the count starts at the last word, and not after its run-on" {
  tab = open_plan(small_plan([(5, :step_off), (11, :halt), (20, :left_turn)]), "Calling card")
  expect tab.texts(css(".spoken"))[2] == "7 Left… 9 Turn"
}

test "the sketch follows the middle of the column" {
  route = open_plan(one_wheel(), "Calling card").attribute(css(".route"), "d") else ""
  expect route.starts_with("M 500 1500 ") and route.ends_with(" L 1200 708")
}

// They halt near the north edge, and turn on the spot.
fn ceremony(turns: Int) -> Plan {
  var plan = small_plan([(5, :step_off), (21, :halt)])
  plan.square.start.y = 200
  for _ in 0..turns { _ = plan.track.add(Call { step: 25, drill: :right_turn }) }
  plan
}

test "the pins for a ceremony at the halt aren't printed over the card's words" {
  tab = open_plan(ceremony(3), "Calling card")
  words = tab.bounding_box(css(".particulars"))
  expect tab.bounding_boxes(css(".pin-head")).count(pin => pin.overlaps(words)) == 0
}

test "every pin is inside its drawing, on the card and in the preview" {
  set_time_limit(120s)
  var plan = ceremony(8)
  (plan.square.start, plan.square.bearing) = each(
    (Point { x: 500, y: 200 }, 90),
    (Point { x: 2800, y: 200 }, 180),
    (Point { x: 2500, y: 1800 }, 270),
    (Point { x: 200, y: 1800 }, 0),
  )
  tab = open_plan(plan)
  for (section, drawing) in [("Rehearsal", ".ground svg[role]"), ("Calling card", ".desk svg")] {
    open_section(tab, section)
    frame = tab.bounding_box(css(drawing))
    pins = tab.bounding_boxes(css("{drawing} .pin-head"))
    expect pins.size == 10
    for pin in pins {
      expect frame.x <= pin.x and pin.x + pin.width <= frame.x + frame.width
      expect frame.y <= pin.y and pin.y + pin.height <= frame.y + frame.height
    }
  }
}
