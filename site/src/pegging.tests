// A pegged route on the page: ticking the box, and the steps following each kind of change.
import test_tabs { BrowserTab, css, open_tab, role }
import ./page {
  chalked, choose_command, drag, enter, findings, heading, hold, on_step, open_plan, open_section,
  point_at, set_slider, set_step, steps,
}
import ./rules/drill { Drill }
import ./rules/pegs { pegged }
import ./rules/samples { open_ground, pegged_corner }
import ./state/sections { Section }

with test_tabs

const refusal = "The pegged route wouldn't fit on the track."

fn open_pegged_example() -> BrowserTab {
  tab = open_tab("/")
  tab.click("Peg the route")
  tab
}

fn add_on(tab: BrowserTab, drill: Drill, step: Int) {
  tab.type("Step", "{step}")
  tab.click("Add {drill.label}")
}

test "ticking the box moves nothing, and it's there wherever the track is" {
  tab = open_tab("/")
  expect not tab.is_checked("Peg the route")
  tab.click("Peg the route")
  expect steps(tab) == [5, 9, 25, 35, 49, 69, 84, 91, 97]
  expect heading(tab) == "2 things to put right"
  for section in Section.all.filter(it => it.has_timeline) {
    open_section(tab, section.label)
    expect tab.is_checked("Peg the route")
  }
}

test "the steps follow the stride, through a reload, until the box is unticked" {
  set_time_limit(120s)
  tab = open_pegged_example()
  set_slider(tab, "Stride", 54)
  expect steps(tab) == [5, 11, 29, 41, 57, 81, 98, 105, 111] and heading(tab) == "Ready for parade"
  tab.reload()
  set_slider(tab, "Stride", 75)
  expect steps(tab) == [5, 9, 21, 31, 43, 61, 72, 79, 85]
  set_slider(tab, "Stride", 64)
  expect steps(tab) == [5, 9, 25, 35, 49, 69, 84, 91, 97]
  tab.click("Peg the route")
  set_slider(tab, "Stride", 54)
  expect steps(tab) == [5, 9, 25, 35, 49, 69, 84, 91, 97]
  expect findings(tab).any(it => it.starts_with("Left wheel on step 49 isn't obeyed"))
}

test "ticking and unticking can each be undone" {
  tab = open_pegged_example()
  set_slider(tab, "Stride", 54)
  tab.click("Peg the route")
  expect steps(tab) == [5, 11, 29, 41, 57, 81, 98, 105, 111]
  tab.click("Undo")
  expect tab.is_checked("Peg the route")
  tab.click("Undo")
  expect steps(tab) == [5, 9, 25, 35, 49, 69, 84, 91, 97] and tab.value("Stride") == "64"
  tab.click("Undo")
  expect not tab.is_checked("Peg the route") and tab.is_disabled("Undo")
}

test "a wider wheel begins sooner, and the next may have to wait for it" {
  tab = open_pegged_example()
  tab.click("Left wheel, step 35, left foot")
  tab.type("Inside file's radius", "500")
  expect steps(tab) == [5, 9, 25, 33, 49, 69, 84, 91, 97]
  expect tab.texts(css(".findings li b")) == ["Harold Finch", "Edith Marsh"]
  tab.type("Inside file's radius", "700")
  expect steps(tab) == [5, 9, 25, 31, 51, 71, 86, 93, 99]
  expect heading(tab) == "6 things to put right"
  expect tab.texts(css(".findings li b"))[..3]
    == ["Harold Finch", "Edith Marsh", "Into the memorial on step 78:"]
  expect findings(tab)[3..] == [
    "Left wheel on step 51 misses its peg by 2.2 m.",
    "Step short on step 71 misses its peg by 2.2 m.",
    "Mark time on step 86 misses its peg by 2.2 m.",
  ]
  tab.click("Show step 71")
  expect tab.texts(css(".inspector h2")) == ["6. Step short"]
}

test "a wider column begins its wheel sooner" {
  tab = open_plan(pegged_corner(), "Ranks")
  tab.type("Marchers abreast", "5")
  expect steps(tab) == [5, 23, 53, 59]
}

test "the track is re-timed after a command is added or removed" {
  tab = open_plan(pegged_corner())
  add_on(tab, :step_short, 15)
  expect steps(tab) == [5, 15, 29, 73, 79] and heading(tab) == "Ready for parade"
  tab.click("Remove this command")
  expect steps(tab) == [5, 25, 55, 61]
  add_on(tab, :halt, 11)
  expect steps(tab) == [5, 11, 25, 55, 61]
  expect findings(tab) == [
    "Left wheel on step 25 isn't obeyed, because the ranks are at the halt.",
    "Halt on step 55 isn't obeyed, because the ranks are at the halt.",
  ]
  add_on(tab, :step_off, 19)
  expect steps(tab) == [5, 11, 19, 31, 61, 67] and heading(tab) == "Ready for parade"
}

test "a change of rules can move commands earlier, and one Undo takes it all back" {
  tab = open_plan(pegged_corner(), "Tradition")
  tab.type("Steps to run on for Halt", "3 steps")
  expect steps(tab) == [5, 25, 53, 59]
  expect tab.is_visible("2 commands moved to keep to the pegged route.")
  tab.click("Undo")
  expect steps(tab) == [5, 25, 55, 61] and tab.value("Steps to run on for Halt") == "1"
}

test "a rule that only fits by moving commands earlier is taken" {
  set_time_limit(120s)
  tab = open_plan(
    pegged(open_ground(1, [(5, :step_off), (1995, :halt), (2000, :left_turn)])),
    "Tradition",
  )
  tab.type("Steps to run on for Halt", "4 steps")
  expect steps(tab) == [5, 1991, 1998]
}

test "the steps follow the starting point" {
  tab = open_plan(pegged_corner(), "Square")
  for _ in 0..10 { tab.press_in(role(:button, "Starting point"), "left") }
  expect steps(tab) == [5, 33, 63, 69]
  expect chalked(tab) == ["Peg 67.5 m east, 50.0 m south", "Peg 67.5 m east, 32.5 m south"]
}

test "a command whose step is typed is pegged where it lands" {
  tab = open_plan(pegged_corner())
  set_step(tab, 2, "45")
  expect steps(tab) == [5, 25, 45, 61]
  expect chalked(tab)[1] == "Peg 67.5 m east, 38.9 m south"
  set_slider(tab, "Stride", 50)
  expect steps(tab) == [5, 31, 57, 73]
}

test "the others follow a command as it's dragged, and dragging it back changes nothing" {
  tab = open_plan(pegged_corner())
  hold(tab, [on_step(5), on_step(11)])
  expect steps(tab) == [11, 31, 61, 67]
  point_at(tab, on_step(5))
  tab.pointer_up()
  expect steps(tab) == [5, 25, 55, 61] and tab.is_disabled("Undo")
}

fn open_long_wait() -> BrowserTab {
  open_plan(pegged(open_ground(9, [(5, :step_off), (25, :halt), (1999, :left_turn)])))
}

test "a stride at which the route wouldn't fit is refused, with one notice at a time" {
  set_time_limit(120s)
  tab = open_long_wait()
  for stride in [54, 53] { set_slider(tab, "Stride", stride) }
  expect tab.count(css("[data-kind=error]"), showing: refusal) == 1
  expect tab.value("Stride") == "64" and steps(tab) == [5, 25, 1999] and tab.is_disabled("Undo")
  tab.click("OK")
  expect not tab.is_visible(refusal)
  set_slider(tab, "Stride", 54)
  expect tab.is_visible(refusal)
  set_slider(tab, "Stride", 75)
  expect steps(tab) == [5, 21, 1995]
}

test "an edit or a rule after which the route wouldn't fit is refused" {
  set_time_limit(120s)
  tab = open_long_wait()
  match each("add", "type", "drag", "rule") {
    "add" => add_on(tab, :step_short, 9)
    "type" => set_step(tab, 0, "11")
    "drag" => drag(tab, [on_step(5), on_step(11)])
    else => {
      open_section(tab, "Tradition")
      tab.type("Steps of warning for Step off", "8 steps")
    }
  }

  expect tab.is_visible(refusal) and steps(tab) == [5, 25, 1999] and tab.is_disabled("Undo")
}

test "a command that's moved past the wheels and back is on its new peg" {
  set_time_limit(120s)
  tab = open_pegged_example()
  set_step(tab, 5, "15")
  expect steps(tab) == [5, 9, 15, 29, 45, 65, 110, 117, 123]
  set_step(tab, 2, "69")
  expect steps(tab) == [5, 9, 25, 35, 49, 69, 84, 91, 97]
  expect not findings(tab).any(it => it.contains("misses its peg"))
  expect chalked(tab)[4] == "Peg 18.2 m east, 6.9 m south"
  tab.click("Undo")
  open_section(tab, "Rehearsal")
  expect steps(tab) == [5, 9, 15, 29, 45, 65, 110, 117, 123]
}

test "a moved command waits for room after those before it, once they're re-timed" {
  tab = open_plan(open_ground(9, [
    (5, :step_off), (9, :step_short), (13, :forward), (25, :left_wheel), (55, :halt),
  ]))
  tab.click("Peg the route")
  set_step(tab, 2, "29")
  expect steps(tab) == [5, 9, 29, 33, 61] and heading(tab) == "Ready for parade"
  expect tab.texts(css(".inspector h2")) == ["4. Forward"]
  expect chalked(tab)[2] == "Peg 64.1 m east, 49.4 m south"
}

test "commands that move together are pegged where they land, and keep to those pegs" {
  set_time_limit(120s)
  tab = open_pegged_example()
  set_slider(tab, "Stride", 54)
  choose_command(tab, 5)
  tab.click("Later commands move with it")
  enter(tab, "On step", "86")
  expect steps(tab) == [5, 11, 29, 41, 57, 85, 102, 109, 115]
  open_section(tab, "Calling card")
  expect tab.texts(css("li:nth-child(6) .chalk, li:nth-child(7) .chalk"))
    == ["Peg 16.0 m east, 7.2 m south", "Peg 9.4 m east, 7.2 m south"]
  set_slider(tab, "Stride", 64)
  expect steps(tab) == [5, 9, 25, 35, 49, 73, 86, 93, 99]
}

test "a track that's cleared stays pegged, and so do the commands that are then added" {
  set_time_limit(120s)
  tab = open_pegged_example()
  for target in [role(:button, "Parade"), "Clear the commands", "Replace"] { tab.click(target) }
  expect tab.is_checked("Peg the route")
  tab.click("Add Step off")
  add_on(tab, :halt, 15)
  expect steps(tab) == [5, 15] and chalked(tab) == ["Peg 11.7 m east, 16.5 m south"]
  set_slider(tab, "Stride", 48)
  expect steps(tab) == [5, 19]
}
