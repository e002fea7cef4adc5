import test_tabs { css, open_tab, wait }
import ../page { attributes, one_wheel, open_plan, small_plan }

with test_tabs

test "the first visit shows the example, formed up" {
  tab = open_tab("/")
  expect tab.count(css(".marcher")) == 15 and tab.count(css(".landmark")) == 7
}

test "the square shows where everyone forms up and ends up" {
  tab = open_plan(one_wheel())
  expect attributes(tab, ".marcher", "transform")[2..4]
    == ["translate(500 1600) rotate(90)", "translate(380 1400) rotate(90)"]
  expect attributes(tab, ".finish", "transform")[2..4]
    == ["translate(1300 708) rotate(0)", "translate(1100 828) rotate(0)"]
}

test "the long strides are drawn on the outside of the wheel" {
  [line] = attributes(open_plan(one_wheel()), ".overstride", "d") else panic("only Cy overstrides")
  expect line.starts_with("M 800 1600 L 875 1594 ") and line.ends_with(" L 1299 1135")
}

test "the preview marches at the pace that's set, and stops when it's paused" {
  tab = open_plan(one_wheel())
  tab.click("Rehearse")
  wait(4200ms)
  tab.click("Pause")
  wait(2s)
  expect tab.texts(css(".position")) == ["Step 8 of 42 · 0:04 / 0:21"]
  tab.click("2×")
  tab.click("Rehearse")
  wait(1s)
  expect tab.texts(css(".position b")) == ["Step 12"]
}

test "the preview ends with everyone on their ring, and then starts over" {
  tab = open_plan(one_wheel())
  tab.type("Step", "22")
  tab.set_frame_rate(5)
  tab.click("Rehearse")
  wait(11s)
  expect attributes(tab, ".marcher", "transform") == attributes(tab, ".finish", "transform")
  tab.click("Rehearse")
  wait(1200ms)
  expect tab.texts(css(".position b")) == ["Step 2"]
}

test "the caption gives the warning, and then the word on its foot" {
  tab = open_plan(small_plan([(5, :step_off), (14, :right_wheel)]))
  tab.type("Step", "11")
  expect tab.texts(css(".caption")) == ["Next: Right wheel on step 14, right foot"]
  tab.click("One step on")
  tab.click("One step on")
  expect tab.texts(css(".caption, .foot.down")) == ["L", "Right…"]
  tab.click("One step on")
  expect tab.texts(css(".caption, .foot.down")) == ["R", "Right… Wheel!"]
}

test "a marcher shows red only during a stride that's too long" {
  tab = open_plan(one_wheel())
  tab.click("Close-up")
  tab.type("Step", "10")
  expect tab.texts(css(".name-tag.strained")) == ["Cy"] and tab.count(css(".marcher.strained")) == 1
  tab.click("One step back")
  expect tab.count(css(".strained")) == 0
}

test "a stride of exactly the limit isn't marked, and one centimeter more is" {
  (limit, marked) = each((75, 0), (74, 1))
  var plan = one_wheel()
  plan.ranks.members[2].limit = limit
  tab = open_plan(plan)
  tab.type("Step", "10")
  expect tab.count(css(".marcher.strained")) == marked and tab.count(css(".alarm")) == marked
}

test "the left foot leads on an odd step, and heads and bodies turn as they're told" {
  tab = open_plan(small_plan([(5, :step_off), (9, :eyes_right), (15, :halt), (21, :left_turn)]))
  tab.type("Step", "11")
  expect tab.count(css(`.boot.left[cy="-30"]`)) == 6
  expect tab.count(css(`.head[transform="rotate(55)"]`)) == 6
  tab.type("Step", "22")
  expect attributes(tab, ".marcher", "transform")[1] == "translate(1220 1500) rotate(0)"
}

test "the march carries on with the drum and voice turned on" {
  tab = open_plan(one_wheel())
  tab.click("Drum and voice")
  tab.type("Step", "4")
  tab.set_frame_rate(10)
  tab.click("Rehearse")
  wait(1300ms)
  expect tab.texts(css(".position b")) == ["Step 6"]
}
