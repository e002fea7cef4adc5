// A press that comes straight after typing, with no Enter in between.
import test_tabs { BrowserTab, css, in_row, role, wait }
import ./page {
  Press, calls, choose_command, drag, enter, findings, finish_of, middle_of, on_step, one_wheel,
  open_example, open_plan, open_section, press_on, pull, set_step, small_plan, steps, two_steps,
}
import ./rules/pegs { pegged }
import ./rules/samples { open_ground }
import ./rules/square { Landmark, Point }

with test_tabs

fn footprint(step: Int) -> Text { css(".print:nth-of-type({step})") }

test "a click on the track sets the typed wait, and goes to the step that was clicked" {
  tab = open_example()
  choose_command(tab, 0)
  tab.type("Wait in seconds", "30")
  press_on(tab, footprint(15), each(Press.click, :tap))
  expect steps(tab) == [55, 59, 75, 85, 99, 119, 134, 141, 147]
  expect tab.value("Step") == "15" and tab.is_visible("Rehearse")
  tab.click("Add Eyes left")
  expect calls(tab)[0] == "Eyes left, step 15, left foot"
}

test "a click on the track sets the typed step, and goes to the step that was clicked" {
  tab = open_example()
  choose_command(tab, 0)
  tab.type("On step", "61")
  press_on(tab, footprint(15), each(Press.click, :tap))
  expect calls(tab).has("Step off, step 61, left foot") and tab.value("Step") == "15"
}

test "Pause sets the typed wait, and stops the preview where it is" {
  tab = open_example()
  choose_command(tab, 0)
  tab.click("Rehearse")
  tab.type("Wait in seconds", "10")
  press_on(tab, "Pause", each(Press.click, :tap))
  wait(2s)
  expect steps(tab)[0] == 19 and tab.value("Step") == "5" and tab.is_visible("Rehearse")
}

test "the fountain can be dragged straight after a step is typed" {
  tab = open_example("Square")
  choose_command(tab, 8)
  tab.type("On step", "101")
  pull(tab, 26.0, 11.5, -3.0, 0.0)
  tab.pointer_up()
  expect steps(tab)[8] == 101
  expect tab.attribute(role(:button, "Fountain"), "transform") == "translate(2300 1150) rotate(0)"
}

// Each of these changes what's drawn. The step puts its command ahead of two others, the wait
// carries them all off the screen, the limit takes away a finding, and the width refits the
// drawing.
table Typing | label: Str            | text: Str | chosen: Int {
  step       | "On step"             | "15"      | 3
  wait       | "Wait in seconds"     | "30"      | 0
  limit      | "Stride limit for Cy" | "90"      | 3
  width      | "Width in meters"     | "60"      | 3
  depth      | "Depth in meters"     | "wide"    | 3
}

fn open_and_type(section: Str, typing: Typing) -> BrowserTab {
  var plan = small_plan([(5, :step_off), (21, :left_wheel), (35, :halt), (41, :eyes_left)])
  plan.ranks.members[5].limit = 70
  plan.square.landmarks = [Landmark { kind: :fountain, at: Point { x: 800, y: 600 }, radius: 200 }]
  tab = open_plan(pegged(plan))
  tab.resize(1280, 1500)
  open_section(tab, section)
  if section == "Square" { tab.click(role(:button, "Fountain")) }
  if section == "Ranks" { tab.click("Swap Dee") }
  choose_command(tab, typing.chosen)
  tab.type("Step", "9")
  tab.type(typing.label, typing.text)
  tab
}

// What's saved, where the preview is, and what's chosen and open.
fn outcome(tab: BrowserTab) -> (Text?, Text, List<Text>) {
  chosen = tab.texts(css(`.sidebar header h2, .sheet-of-work [role=status], [aria-selected=true]`))
  (tab.stored(:local, "parade"), tab.value("Step"), chosen)
}

const halt = `.chip-call[aria-label^="Halt"]`

type Aim = footprint | step_on | add | swap | drag_halt | drag_fountain | drag_peg | control(Text)

// Does it by the spot on the screen, as a person does.
fn aim_at(tab: BrowserTab, aim: Aim, press: Press) {
  (target, pixels) = match aim {
    :footprint => return press_on(tab, footprint(30), press)
    :step_on => return press_on(tab, "One step on", press)
    :add => return press_on(tab, "Add Eyes front", press)
    :swap => return press_on(tab, "Swap Ann", press)
    :control(control) => return press_on(tab, control, press)
    :drag_halt => (css(halt), two_steps)
    :drag_fountain => (role(:button, "Fountain"), two_meters(tab))
    :drag_peg => (role(:button, "Peg 2"), two_meters(tab))
  }

  spot = middle_of(tab, target)
  drag(tab, [spot, spot.moved(pixels)], press: press)
}

// In pixels. The north side is 30 m long.
fn two_meters(tab: BrowserTab) -> F64 {
  (middle_of(tab, role(:button, "Corner 2")).x - middle_of(tab, role(:button, "Corner 1")).x) / 15.0
}

// Presses Enter, and then does the same by name to what the page showed before.
fn enter_and_do(tab: BrowserTab, aim: Aim) {
  tab.press("enter")
  match aim {
    :footprint => tab.type("Step", "30")
    :step_on => tab.type("Step", "10")
    :add => {
      tab.type("Step", "9")
      tab.click("Add Eyes front")
    }
    :swap => {
      if not tab.is_visible("Now choose who changes places with Dee.") { tab.click("Swap Dee") }
      tab.click("Swap Ann")
    }
    :drag_halt => tab.press_in(css(halt), "right")
    :drag_fountain => nudge_two_meters(tab, "Fountain")
    :drag_peg => {
      position =
        calls(tab).find_where(call => call.starts_with("Left wheel")) else panic("it stays")
      nudge_two_meters(tab, "Peg {position + 1}")
    }
    :control(target) => tab.click(target)
  }
}

fn nudge_two_meters(tab: BrowserTab, piece: Str) {
  for _ in 0..4 { tab.press_in(role(:button, piece), "right") }
}

fn expect_same_as_enter(section: Str, typing: Typing, aim: Aim) {
  entered = open_and_type(section, typing)
  enter_and_do(entered, aim)
  expected = outcome(entered)
  entered.close()
  for press in [Press.shaky_click, :tap] {
    tab = open_and_type(section, typing)
    aim_at(tab, aim, press)
    expect outcome(tab) == expected
    tab.close()
  }
}

test "under Square, a press enters what's typed, and acts on what was under the pointer" {
  set_time_limit(240s)
  aim = each(
    Aim.footprint,
    :step_on,
    :add,
    :drag_halt,
    :drag_fountain,
    :drag_peg,
    :control("Later"),
    :control("Remove this command"),
    :control("Add a tree"),
    :control("Across"),
    :control("Peg the route"),
    :control(role(:tab, "Tradition")),
  )
  expect_same_as_enter("Square", each(Typing.step, :wait, :width), aim)
}

test "under Ranks, a press enters what's typed, and acts on what was under the pointer" {
  set_time_limit(240s)
  aim = each(
    Aim.drag_halt,
    :swap,
    :control("Remove Ann"),
    :control("Marchers abreast"),
    :control("Show Flo"),
    :control(in_row("Flo", css(".remedies button:last-child"))),
  )
  expect_same_as_enter("Ranks", each(Typing.step, :wait, :limit), aim)
}

test "a preset is adopted after what's typed is entered, and a refused number stops no drag" {
  set_time_limit(240s)
  (section, typing, aim) = each(
    ("Tradition", Typing.step, Aim.control("American")),
    ("Tradition", Typing.wait, Aim.control("American")),
    ("Square", Typing.depth, Aim.drag_fountain),
  )
  expect_same_as_enter(section, typing, aim)
}

test "the preview's slider keeps its scale while a press on it sets a longer wait" {
  tab = open_example()
  choose_command(tab, 0)
  press = each(Press.shaky_click, :tap)
  press_on(tab, "Step", press)
  pointed_at = tab.value("Step")
  tab.click("Back to the start")
  tab.type("Wait in seconds", "30")
  press_on(tab, "Step", press)
  expect steps(tab)[0] == 55 and tab.value("Step") == pointed_at
}

test "Delete removes the command that was pressed, wherever the typed number has taken it" {
  set_time_limit(120s)

  // Its button passes to another command, or Eyes right comes under the pointer, or nothing does.
  (field, text, chosen) =
    each(("On step", "41", 1), ("Wait in seconds", "11", 0), ("Wait in seconds", "30", 0))
  tab = open_example()
  choose_command(tab, chosen)
  tab.type(field, text)
  press_on(tab, css("#call-2 .pin"), each(Press.click, :tap))
  expect calls(tab).has("Eyes front, step {tab.value("Step")}, left foot")
  tab.press("delete")
  expect calls(tab).size == 8 and not calls(tab).any(call => call.starts_with("Eyes front"))
}

test "a press on nothing, on another field or on a dimmed Undo still enters the number" {
  set_time_limit(120s)
  tab = open_example()
  choose_command(tab, 7)
  target = each(css(".position"), "Wait in seconds", "Undo")
  tab.type("On step", "103")
  press_on(tab, target, each(Press.click, :tap))
  expect calls(tab)[8] == "Halt, step 103, left foot" and tab.value("Step") == "103"
  if target == "Wait in seconds" { expect tab.is_focused(target) }
}

test "nothing is entered by a press inside the field, by Escape, or by the end of the march" {
  tab = open_example()
  choose_command(tab, 8)
  tab.click("Rehearse")
  tab.type("Wait in seconds", "30")
  tab.click("Wait in seconds")
  wait(12s)
  expect tab.value("Wait in seconds") == "30" and tab.value("Step") == "113"
  tab.press("escape")
  choose_command(tab, 0)
  expect tab.value("Wait in seconds") == "2" and tab.is_disabled("Undo")
}

test "Show goes to a finding where the typed wait has moved it" {
  tab = open_example()
  choose_command(tab, 8)
  tab.click("Add Forward")
  choose_command(tab, 0)
  tab.resize(1280, 1500)
  tab.type("Wait in seconds", "30")
  press_on(tab, "Show step 101", :click)
  expect tab.texts(css(".inspector h2")) == ["10. Forward"] and tab.value("Step") == "151"
}

test "a step that doesn't read as a number moves nothing, however the field is left" {
  tab = open_example()
  choose_command(tab, 0)
  for leave in ["enter", "tab", footprint(15), css("#call-1")] {
    tab.type("On step", "61x")
    if leave is "enter" | "tab" { tab.press(leave) } else { press_on(tab, leave, :click) }
    expect steps(tab)[0] == 5 and tab.is_disabled("Undo")
  }
}

test "Delete removes the piece that was pressed, though the typed width redraws the square" {
  tab = open_example("Square")
  choose_command(tab, 3)
  tab.type("Width in meters", "70")
  press_on(tab, role(:button, "Fountain"), each(Press.click, :tap))
  tab.press("delete")
  expect tab.count(css(".landmark")) == 6 and not tab.is_visible(role(:button, "Fountain"))
  expect tab.value("Width in meters") == "70" and calls(tab).size == 9
}

test "a step that's typed takes effect when another command is pressed" {
  tab = open_example()
  before = calls(tab)
  tab.click("Eyes right, step 9, left foot")
  tab.type("On step", "41")
  tab.click("Eyes front, step 25, left foot")
  expect calls(tab)[1..4] == [
    "Eyes front, step 25, left foot",
    "Left wheel, step 35, left foot",
    "Eyes right, step 41, left foot",
  ]
  expect tab.texts(css(".inspector h2")) == ["2. Eyes front"] and tab.value("On step") == "25"
  tab.click("Undo")
  expect calls(tab) == before
}

fn open_five_commands() -> BrowserTab {
  open_plan(small_plan([
    (5, :step_off), (13, :eyes_left), (23, :eyes_right), (29, :eyes_front), (39, :halt),
  ]))
}

fn type_for_eyes_right(tab: BrowserTab, step: Str) {
  choose_command(tab, 2)
  tab.type("On step", step)
}

test "however a command is pressed, it's chosen, and a typed step does what Enter would" {
  set_time_limit(120s)

  // The typed command passes the pressed one each way, stops short of it, goes off the screen,
  // carries it each way, is itself the one that's pressed, or is given no number.
  (typed, shifts_later, pressed, name) = each(
    ("35", false, 3, "Eyes front"),
    ("9", false, 1, "Eyes left"),
    ("19", false, 3, "Eyes front"),
    ("151", false, 3, "Eyes front"),
    ("29", true, 3, "Eyes front"),
    ("17", true, 3, "Eyes front"),
    ("35", false, 2, "Eyes right"),
    ("35x", false, 3, "Eyes front"),
  )
  chip = css("#call-{pressed} .pin")
  pin = css(".call-pin:nth-child({pressed + 1} of .call-pin) .pin-head")
  tab = open_five_commands()
  before = calls(tab)
  type_for_eyes_right(tab, "23")
  if shifts_later { tab.click("Later commands move with it") }
  enter(tab, "On step", typed)
  entered = calls(tab)

  for (target, press) in [
    (chip, Press.click),
    (chip, Press.shaky_click),
    (chip, Press.tap),
    (pin, Press.click),
    (pin, Press.tap),
  ] {
    if entered != before { tab.click("Undo") }
    expect tab.is_disabled("Undo")
    type_for_eyes_right(tab, typed)
    press_on(tab, target, press)
    expect calls(tab) == entered
    expect tab.has_text(css(".inspector h2"), name)
  }
}

test "a pressed command is chosen even if the typed step re-times it" {
  set_time_limit(120s)

  // The typed command passes the pressed one, pushes another onto its step, or takes the route away
  // from under it.
  (chosen, typed, pressed, name) =
    each((1, "41", 2, "Left wheel"), (0, "9", 2, "Left wheel"), (2, "45", 3, "Halt"))
  tab = open_plan(pegged(open_ground(9, [
    (5, :step_off), (25, :step_short), (29, :left_wheel), (73, :halt), (79, :left_turn),
  ])))
  chip = css("#call-{pressed} .pin")
  pin = css(".call-pin:nth-child({pressed + 1} of .call-pin) .pin-head")
  set_step(tab, chosen, typed)
  entered = calls(tab)

  for (target, press) in [(chip, Press.click), (pin, Press.click), (pin, Press.tap)] {
    tab.click("Undo")
    expect tab.is_disabled("Undo")
    choose_command(tab, chosen)
    tab.type("On step", typed)
    press_on(tab, target, press)
    expect calls(tab) == entered and tab.has_text(css(".inspector h2"), name)
  }
}

test "however a command is pressed, it's chosen, and a typed wait does what Enter would" {
  set_time_limit(120s)

  // The pressed command stays, is carried later or earlier, or is the one that waits. The first
  // move puts each command on the step that the next one had.
  (typed, pressed, name, expected) = each(
    ("9", 1, "2. Halt", [5, 15, 33, 41, 49]),
    ("9", 3, "4. Right turn", [5, 15, 33, 41, 49]),
    ("2", 4, "5. Step off", [5, 15, 19, 27, 35]),
    ("9", 2, "3. Left turn", [5, 15, 33, 41, 49]),
    ("soon", 3, "4. Right turn", [5, 15, 25, 33, 41]),
  )
  tab = open_plan(small_plan([
    (5, :step_off), (15, :halt), (25, :left_turn), (33, :right_turn), (41, :step_off),
  ]))
  chip = css("#call-{pressed} .pin")
  pin = css(".call-pin:nth-child({pressed + 1} of .call-pin) .pin-head")

  for (target, press) in [
    (chip, Press.click),
    (chip, Press.shaky_click),
    (chip, Press.tap),
    (pin, Press.click),
    (pin, Press.tap),
  ] {
    choose_command(tab, 2)
    tab.type("Wait in seconds", typed)
    press_on(tab, target, press)
    expect steps(tab) == expected and tab.texts(css(".inspector h2")) == [name]
    if typed != "soon" { tab.click("Undo") }
    expect tab.is_disabled("Undo")
  }
}

test "a command can be dragged straight after a step is typed for another" {
  tab = open_five_commands()
  type_for_eyes_right(tab, "35")
  drag(tab, [on_step(29), on_step(21)])
  expect calls(tab)[2..4] == ["Eyes front, step 21, left foot", "Eyes right, step 35, left foot"]
}

test "a corner can be dragged straight after a wait is typed" {
  tab = open_plan(one_wheel(), "Square")
  choose_command(tab, 0)
  tab.type("Wait in seconds", "10")
  pull(tab, 30.0, 20.0, 6.0, -12.0)
  tab.pointer_up()
  expect steps(tab) == [21, 25, 41] and tab.value("Width in meters") == "36"
}

test "Show goes to a landmark's finding where the typed wait has moved it" {
  tab = open_example()
  tab.resize(1280, 1500)
  choose_command(tab, 4)
  tab.click("Later")
  expect findings(tab).any(it => it.starts_with("Into the memorial on step 79"))
  choose_command(tab, 0)
  tab.type("Wait in seconds", "30")
  press_on(tab, "Show Into the memorial on step 79", :click)
  expect steps(tab) == [55, 59, 75, 85, 101, 119, 134, 141, 147] and tab.value("Step") == "129"
}

test "a step that's typed before the box is ticked doesn't move the later commands" {
  tab = open_example()
  choose_command(tab, 3)
  tab.type("On step", "41")
  box = "Later commands move with it"
  if each(Press.click, :tap) == :tap { tab.tap(box) } else { tab.click(box) }
  expect steps(tab)[3..5] == [41, 49] and tab.is_checked(box)
}

test "opening Finish enters the typed width, and measures from the corner that it leaves" {
  tab = open_example("Square")
  tab.type("Width in meters", "76")
  expect finish_of(tab, "Arthur Bell") == "15.2 m east, 1.0 m south"
  expect tab.has_text(css(".finish-report"), "Measure from Corner 6")
}
