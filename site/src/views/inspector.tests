import test_tabs { BrowserTab, css, open_tab, role }
import ../page {
  Press, calls, choose_command, drag, enter, on_step, one_wheel, open_plan, press_on, small_plan,
  steps,
}
import ../rules/pegs { pegged }
import ../rules/samples { open_ground }
import ../rules/track { Call, Wheel }

with test_tabs

fn choose_wheel() -> BrowserTab {
  tab = open_plan(one_wheel())
  tab.click("Left wheel, step 9, left foot")
  tab
}

test "a wheel shows its timing and its strides, which a wider wheel evens out" {
  tab = choose_wheel()
  expect tab.texts(css(".timing")) == ["Left… on step 7, then Wheel on the left foot."]
  expect tab.texts(css(".wheel-strides dd")) == ["45 cm", "60 cm", "75 cm"]
  tab.type("Inside file's radius", "500")
  expect tab.texts(css(".wheel-strides dd")) == ["50 cm", "60 cm", "70 cm"]
  expect tab.count(css(".overstride")) == 0
  tab.type("Turn through", "45")
  expect tab.texts(css(".bands .wheel")) == ["45° left"]
}

test "a wheel that's over within one step shows the strides that are really taken" {
  // The middle is in the wheel for 40 cm of its 60, and the outside goes two thirds further there.
  tab = choose_wheel()
  tab.type("Inside file's radius", "50")
  tab.type("Turn through", "15")
  expect tab.texts(css(".too-long p"))
    == ["Cy strides up to 87 cm on step 10, against a limit of 70 cm."]
  expect tab.texts(css(".wheel-strides dd")) == ["34 cm", "60 cm", "87 cm"]
}

test "a step that's typed is put right, whatever it is" {
  tab = choose_wheel()
  for (typed, step) in [("12", "13"), ("14", "15"), ("-3", "9"), ("soon", "9")] {
    enter(tab, "On step", typed)
    expect calls(tab)[1] == "Left wheel, step {step}, left foot"
    if typed != "soon" { expect tab.value("On step") == step }
  }
}

test "later commands can move with the chosen one" {
  tab = choose_wheel()
  tab.click("Later commands move with it")
  tab.click("Later")
  expect calls(tab)[1..] == ["Left wheel, step 11, left foot", "Halt, step 27, left foot"]
  tab.click("Earlier")
  expect calls(tab)[1..] == ["Left wheel, step 9, left foot", "Halt, step 25, left foot"]
}

test "a command that's moved past the halt says why it isn't obeyed" {
  tab = choose_wheel()
  enter(tab, "On step", "31")
  expect tab.is_visible("This isn't obeyed, because the ranks are at the halt.")
  tab.click("Remove this command")
  expect calls(tab).size == 2 and not tab.is_visible("Remove this command")
}

test "a pin on the square stands beside its command, and chooses it" {
  tab = open_plan(one_wheel())
  expect tab.attribute(css(".call-pin:nth-child(2 of .call-pin) .stem"), "d")
    == "M 800 1500 L 800 1296"
  tab.click(css(".call-pin:nth-child(3 of .call-pin) .pin-head"))
  expect tab.is_visible(role(:heading, "3. Halt"))
}

test "a command on the right foot says so, and so does its pin" {
  tab = open_plan(small_plan([(5, :step_off), (14, :right_wheel)]))
  tab.click("Right wheel, step 14, right foot")
  expect tab.texts(css(".timing")) == ["Right… on step 12, then Wheel on the right foot."]
  expect tab.texts(css(".call-pin .pin-head.left")) == ["1"]
  expect tab.texts(css(".call-pin .pin-head.right")) == ["2"]
}

test "a wheel shows the long strides that follow a change of pace inside it" {
  tab = open_plan(small_plan([
    (5, :step_off), (9, :step_short), (13, :left_wheel), (21, :forward), (35, :halt),
  ]))
  tab.click("Show Cy")
  expect tab.texts(css(".too-long p"))
    == ["Cy strides up to 75 cm on steps 23–28, against a limit of 70 cm."]
  expect tab.texts(css(".wheel-strides dd")) == ["23 cm", "30–60 cm", "75 cm"]
}

test "showing a long stride chooses its wheel, even one that's over within that stride" {
  var plan = one_wheel()
  plan.track.set_wheel(1, Wheel { degrees: 15, inside_radius: 50 })
  tab = open_plan(plan)
  tab.click("Show Cy")
  expect tab.texts(css(".inspector h2")) == ["2. Left wheel"]
}

test "the wheel that Show chooses has the very stride that's flagged" {
  set_time_limit(120s)

  // The pace picks up before the wheel, inside it, or once only the rear rank is still in it.
  (wheel, forward) = each(
    (Wheel {}, 13),
    (Wheel {}, 25),
    (Wheel {}, 37),
    (Wheel { degrees: 15, inside_radius: 50 }, 13),
    (Wheel { degrees: 20, inside_radius: 100 }, 21),
  )
  var plan = small_plan([(5, :step_off), (9, :step_short), (forward, :forward), (51, :halt)])
  position = plan.track.add(Call { step: 17, drill: :left_wheel, wheel })
  plan.ranks.members[2].limit = none
  plan.ranks.members[5].limit = 60
  tab = open_plan(plan)
  tab.click("Show Flo")
  expect tab.texts(css(".inspector h2")) == ["{position + 1}. Left wheel"]
  expect tab.texts(css(".wheel-strides dd")) is [_, _, longest]
    and tab.has_text(css(".too-long p"), "Flo strides up to {longest} on")
}

test "a step that's typed takes effect when another command is pressed" {
  tab = open_tab("/")
  before = calls(tab)
  tab.click("Eyes right, step 9, left foot")
  tab.type("On step", "41")
  tab.click("Eyes front, step 25, left foot")
  expect calls(tab)[1..4] == [
    "Eyes front, step 25, left foot",
    "Left wheel, step 35, left foot",
    "Eyes right, step 41, left foot",
  ]
  expect tab.texts(css(".inspector h2")) == ["2. Eyes front"] and tab.value("On step") == "25"
  tab.click("Undo")
  expect calls(tab) == before
}

fn open_five_commands() -> BrowserTab {
  open_plan(small_plan([
    (5, :step_off), (13, :eyes_left), (23, :eyes_right), (29, :eyes_front), (39, :halt),
  ]))
}

fn type_for_eyes_right(tab: BrowserTab, step: Str) {
  choose_command(tab, 2)
  tab.type("On step", step)
}

test "however a command is pressed, it's chosen, and a typed step does what Enter would" {
  set_time_limit(120s)

  // The typed command passes the pressed one each way, stops short of it, goes off the screen,
  // carries it each way, is itself the one that's pressed, or is given no number.
  (typed, carries_later, pressed, name) = each(
    ("35", false, 3, "Eyes front"),
    ("9", false, 1, "Eyes left"),
    ("19", false, 3, "Eyes front"),
    ("151", false, 3, "Eyes front"),
    ("29", true, 3, "Eyes front"),
    ("17", true, 3, "Eyes front"),
    ("35", false, 2, "Eyes right"),
    ("35x", false, 3, "Eyes front"),
  )
  chip = css("#call-{pressed} .pin")
  pin = css(".call-pin:nth-child({pressed + 1} of .call-pin) .pin-head")
  tab = open_five_commands()
  before = calls(tab)
  type_for_eyes_right(tab, "23")
  if carries_later { tab.click("Later commands move with it") }
  enter(tab, "On step", typed)
  entered = calls(tab)

  for (target, press) in [
    (chip, Press.click),
    (chip, Press.shaky_click),
    (chip, Press.tap),
    (pin, Press.click),
    (pin, Press.tap),
  ] {
    if entered != before { tab.click("Undo") }
    expect tab.is_disabled("Undo")
    type_for_eyes_right(tab, typed)
    press_on(tab, target, press)
    expect calls(tab) == entered
    expect tab.has_text(css(".inspector h2"), name)
  }
}

test "a pressed command is chosen even if the typed step re-times it" {
  set_time_limit(120s)

  // The typed command passes the pressed one, pushes another onto its step, or takes the route away
  // from under it.
  (chosen, typed, pressed, name) =
    each((1, "41", 2, "Left wheel"), (0, "9", 2, "Left wheel"), (2, "45", 3, "Halt"))
  tab = open_plan(pegged(open_ground(9, [
    (5, :step_off), (25, :step_short), (29, :left_wheel), (73, :halt), (79, :left_turn),
  ])))
  chip = css("#call-{pressed} .pin")
  pin = css(".call-pin:nth-child({pressed + 1} of .call-pin) .pin-head")
  choose_command(tab, chosen)
  enter(tab, "On step", typed)
  entered = calls(tab)

  for (target, press) in [(chip, Press.click), (pin, Press.click), (pin, Press.tap)] {
    tab.click("Undo")
    expect tab.is_disabled("Undo")
    choose_command(tab, chosen)
    tab.type("On step", typed)
    press_on(tab, target, press)
    expect calls(tab) == entered and tab.has_text(css(".inspector h2"), name)
  }
}

test "however a command is pressed, it's chosen, and a typed wait does what Enter would" {
  set_time_limit(120s)

  // The pressed command stays, is carried later or earlier, or is the one that waits. The first
  // move puts each command on the step that the next one had.
  (typed, pressed, name, expected) = each(
    ("9", 1, "2. Halt", [5, 15, 33, 41, 49]),
    ("9", 3, "4. Right turn", [5, 15, 33, 41, 49]),
    ("2", 4, "5. Step off", [5, 15, 19, 27, 35]),
    ("9", 2, "3. Left turn", [5, 15, 33, 41, 49]),
    ("soon", 3, "4. Right turn", [5, 15, 25, 33, 41]),
  )
  tab = open_plan(small_plan([
    (5, :step_off), (15, :halt), (25, :left_turn), (33, :right_turn), (41, :step_off),
  ]))
  chip = css("#call-{pressed} .pin")
  pin = css(".call-pin:nth-child({pressed + 1} of .call-pin) .pin-head")

  for (target, press) in [
    (chip, Press.click),
    (chip, Press.shaky_click),
    (chip, Press.tap),
    (pin, Press.click),
    (pin, Press.tap),
  ] {
    choose_command(tab, 2)
    tab.type("Wait in seconds", typed)
    press_on(tab, target, press)
    expect steps(tab) == expected and tab.texts(css(".inspector h2")) == [name]
    if typed != "soon" { tab.click("Undo") }
    expect tab.is_disabled("Undo")
  }
}

test "a command can be dragged straight after a step is typed for another" {
  tab = open_five_commands()
  type_for_eyes_right(tab, "35")
  drag(tab, [on_step(29), on_step(21)])
  expect calls(tab)[2..4] == ["Eyes front, step 21, left foot", "Eyes right, step 35, left foot"]
}
