import test_tabs { css, open_tab }
import ../page { findings, one_wheel, open_plan, small_plan }
import ../rules/ranks { Member }
import ../rules/samples { open_ground }
import ../rules/square { Landmark, Point }
import ../rules/track { Wheel }

with test_tabs

test "a long stride is flagged by name, and the swap that's offered mends it" {
  tab = open_plan(one_wheel())
  expect findings(tab) == ["Cy strides up to 75 cm on steps 10–19, against a limit of 70 cm."]
  tab.click("Show Cy")
  expect tab.texts(css(".inspector h2, .position b")) == ["2. Left wheel", "Step 10"]
  tab.click("Swap with Bob")
  expect findings(tab) == [] and tab.is_visible("Ready for parade")
}

test "the example is put right by its two swaps" {
  tab = open_tab("/")
  expect tab.is_visible("2 things to put right")
  tab.click("Swap with Ravi Menon")
  tab.click("Swap with Tom Price")
  expect tab.is_visible("Ready for parade")
}

test "no swap is offered to someone who can't manage the pace itself" {
  var plan = one_wheel()
  plan.pace.stride = 72
  expect open_plan(plan).texts(css(".remedies small")) == ["Shorten the pace, under Ranks."]
}

test "marching through a tree, off the square and on forever are all pointed out" {
  // The right file is 1 m south of the middle. It passes x = 1420 on step 20, and 3000 on step 46.
  var plan = small_plan([(5, :step_off), (11, :forward)])
  plan.square.landmarks.push(Landmark { kind: :tree, at: Point { x: 1500, y: 1600 }, radius: 50 })
  expect findings(open_plan(plan)) == [
    "Into the tree on step 20: Cy and Flo.",
    "Off the square on step 46: Ann, Bob, Cy and 3 others.",
    "Forward on step 11 isn't obeyed, because the ranks are doing that already.",
    "The parade never halts. Add a halt where it should finish.",
  ]
}

test "a wheel that packs the inside file together is pointed out" {
  var plan = one_wheel()
  plan.ranks.members[2].limit = none
  plan.track.set_wheel(1, Wheel { inside_radius: 50 })
  expect findings(open_plan(plan))
    == ["Left wheel on step 9 closes the ranks up to 40 cm on the inside."]
}

test "ranks that close up to 45 cm are let be, and to 44 cm are not" {
  var plan = one_wheel()
  plan.ranks.members[1].limit = none
  plan.ranks.members[2].limit = none
  plan.track.set_wheel(1, Wheel { inside_radius: 60 })
  expect findings(open_plan(plan)) == []
  plan.track.set_wheel(1, Wheel { inside_radius: 57 })
  expect findings(open_plan(plan))
    == ["Left wheel on step 9 closes the ranks up to 44 cm on the inside."]
}

test "an empty track says how to begin, and isn't called ready" {
  expect open_plan(small_plan([])).texts(css(".findings h2")) == ["No commands yet"]
}

test "the track names just those who overstride on each step" {
  var plan = one_wheel()
  plan.ranks.members[5].limit = 70
  expect open_plan(plan).texts(css(".strain")) == ["Cy", "Cy, Flo", "Flo"]
}

test "the track keeps marchers apart with semicolons, where one goes by their place" {
  var plan = one_wheel()
  plan.ranks.members[5] = Member { name: "", limit: 70 }
  tab = open_plan(plan)
  expect tab.texts(css(".strain")) == ["Cy", "Cy; Rank 2, file 3", "Rank 2, file 3"]
  expect tab.attribute(css(".strain", text: "Cy; Rank 2, file 3"), "data-tip")
    == "Too long a stride for Cy; Rank 2, file 3"
}

test "unnamed marchers who leave the square are listed with semicolons" {
  expect findings(open_plan(open_ground(9, [(5, :step_off), (105, :halt)])))
    == ["Off the square on step 83: Rank 1, file 1; Rank 1, file 2; Rank 1, file 3 and 6 others."]
}

test "two marchers wheel as a pair, however many could stand abreast" {
  // They're 3 m and 4 m from the center, and the pace of 60 cm is held halfway between them.
  var plan = one_wheel()
  plan.ranks.members.truncate(2)
  plan.ranks.members[1].limit = 62
  plan.ranks.files = each(2, 3, 8)
  expect findings(open_plan(plan))
    == ["Bob strides up to 69 cm on steps 10–18, against a limit of 62 cm."]
}

test "a flagpole that's passed between two footfalls is still in the way" {
  // Cy lands 50 cm short of it and 40 cm past it, and his shoulder goes 15 cm into it.
  var plan = small_plan([(5, :step_off), (21, :halt)])
  plan.pace.stride = 90
  plan.ranks.members = ["Ann", "Bob", "Cy"].map(name => Member { name })
  plan.ranks.interval = 110
  plan.square.landmarks = [Landmark { kind: :flagpole, at: Point { x: 1000, y: 1650 }, radius: 25 }]
  expect findings(open_plan(plan)) == ["Into the flagpole on step 10: Cy."]
}

test "a gap in the square that's stepped over is still off the square" {
  // The slot reaches the right file, who land at x = 1040 on step 13 and 1100 on step 14.
  var plan = small_plan([(5, :step_off), (21, :halt)])
  slot = [(1095, 2000), (1095, 1550), (1045, 1550), (1045, 2000)].map(((x, y)) => Point { x, y })
  plan.square.corners = plan.square.corners[..3] + slot + plan.square.corners[3..]
  expect findings(open_plan(plan)) == ["Off the square on step 14: Cy and Flo."]
}

test "a tight wheel doesn't crowd someone who's alone in the inside file" {
  var plan = small_plan([(5, :step_off), (10, :right_wheel), (21, :halt)])
  plan.square.start.y = 500
  plan.ranks.members.truncate(4)
  plan.track.set_wheel(1, Wheel { inside_radius: 50 })
  expect findings(open_plan(plan)) == []
}

test "a tight wheel crowds nobody if the ranks halt before they go into it" {
  var plan = small_plan([(5, :step_off), (10, :mark_time), (15, :left_wheel), (21, :halt)])
  plan.track.set_wheel(2, Wheel { inside_radius: 50 })
  expect findings(open_plan(plan))
    == ["Left wheel on step 15 is cut short by the halt, at 0° of its 90°."]
}

test "showing a wheel that's cut short chooses it" {
  tab = open_plan(open_ground(9, [(5, :step_off), (9, :left_wheel), (13, :halt)]))
  tab.click("Show step 9")
  expect tab.texts(css(".inspector h2, .position b")) == ["2. Left wheel", "Step 9"]
}
