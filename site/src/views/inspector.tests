import test_tabs { BrowserTab, css, role }
import ../page { calls, enter, one_wheel, open_plan, small_plan, steps }
import ../rules/track { Call, Wheel }

with test_tabs

fn choose_wheel() -> BrowserTab {
  tab = open_plan(one_wheel())
  tab.click("Left wheel, step 9, left foot")
  tab
}

test "a wheel shows its timing and its strides, which a wider wheel evens out" {
  tab = choose_wheel()
  expect tab.texts(css(".timing")) == ["Left… on step 7, then Wheel on the left foot."]
  expect tab.texts(css(".wheel-strides dd")) == ["45 cm", "60 cm", "75 cm"]
  tab.type("Inside file's radius", "500")
  expect tab.texts(css(".wheel-strides dd")) == ["50 cm", "60 cm", "70 cm"]
  expect tab.count(css(".overstride")) == 0
  tab.type("Turn through", "45")
  expect tab.texts(css(".bands .wheel")) == ["45° left"]
}

test "a wheel that's over within one step shows the strides that are really taken" {
  // The middle is in the wheel for 40 cm of its 60, and the outside goes two thirds further there.
  tab = choose_wheel()
  tab.type("Inside file's radius", "50")
  tab.type("Turn through", "15")
  expect tab.texts(css(".too-long p"))
    == ["Cy strides up to 87 cm on step 10, against a limit of 70 cm."]
  expect tab.texts(css(".wheel-strides dd")) == ["34 cm", "60 cm", "87 cm"]
}

test "a step that's typed is put right, whatever it is" {
  tab = choose_wheel()
  for (typed, step) in [("12", "13"), ("14", "15"), ("-3", "9"), ("soon", "9")] {
    enter(tab, "On step", typed)
    expect calls(tab)[1] == "Left wheel, step {step}, left foot"
    if typed != "soon" { expect tab.value("On step") == step }
  }
}

test "later commands can move with the chosen one" {
  tab = choose_wheel()
  tab.click("Later commands move with it")
  tab.click("Later")
  expect calls(tab)[1..] == ["Left wheel, step 11, left foot", "Halt, step 27, left foot"]
  tab.click("Earlier")
  expect calls(tab)[1..] == ["Left wheel, step 9, left foot", "Halt, step 25, left foot"]
}

test "a command that's moved past the halt says why it isn't obeyed" {
  tab = choose_wheel()
  enter(tab, "On step", "31")
  expect tab.is_visible("This isn't obeyed, because the ranks are at the halt.")
  tab.click("Remove this command")
  expect calls(tab).size == 2 and not tab.is_visible("Remove this command")
}

test "a pin on the square stands beside its command, and chooses it" {
  tab = open_plan(one_wheel())
  expect tab.attribute(css(".call-pin:nth-child(2 of .call-pin) .stem"), "d")
    == "M 800 1500 L 800 1296"
  tab.click(css(".call-pin:nth-child(3 of .call-pin) .pin-head"))
  expect tab.is_visible(role(:heading, "3. Halt"))
}

test "a command on the right foot says so, and so does its pin" {
  tab = open_plan(small_plan([(5, :step_off), (14, :right_wheel)]))
  tab.click("Right wheel, step 14, right foot")
  expect tab.texts(css(".timing")) == ["Right… on step 12, then Wheel on the right foot."]
  expect tab.texts(css(".call-pin .pin-head.left")) == ["1"]
  expect tab.texts(css(".call-pin .pin-head.right")) == ["2"]
}

test "a wheel shows the long strides that follow a change of pace inside it" {
  tab = open_plan(small_plan([
    (5, :step_off), (9, :step_short), (13, :left_wheel), (21, :forward), (35, :halt),
  ]))
  tab.click("Show Cy")
  expect tab.texts(css(".too-long p"))
    == ["Cy strides up to 75 cm on steps 23–28, against a limit of 70 cm."]
  expect tab.texts(css(".wheel-strides dd")) == ["23 cm", "30–60 cm", "75 cm"]
}

test "showing a long stride chooses its wheel, even one that's over within that stride" {
  var plan = one_wheel()
  plan.track.set_wheel(1, Wheel { degrees: 15, inside_radius: 50 })
  tab = open_plan(plan)
  tab.click("Show Cy")
  expect tab.texts(css(".inspector h2")) == ["2. Left wheel"]
}

test "the wheel that Show chooses has the very stride that's flagged" {
  set_time_limit(120s)

  // The pace picks up before the wheel, inside it, or once only the rear rank is still in it.
  (wheel, forward) = each(
    (Wheel {}, 13),
    (Wheel {}, 25),
    (Wheel {}, 37),
    (Wheel { degrees: 15, inside_radius: 50 }, 13),
    (Wheel { degrees: 20, inside_radius: 100 }, 21),
  )
  var plan = small_plan([(5, :step_off), (9, :step_short), (forward, :forward), (51, :halt)])
  position = plan.track.add(Call { step: 17, drill: :left_wheel, wheel })
  plan.ranks.members[2].limit = none
  plan.ranks.members[5].limit = 60
  tab = open_plan(plan)
  tab.click("Show Flo")
  expect tab.texts(css(".inspector h2")) == ["{position + 1}. Left wheel"]
  expect tab.texts(css(".wheel-strides dd")) is [_, _, longest]
    and tab.has_text(css(".too-long p"), "Flo strides up to {longest} on")
}
