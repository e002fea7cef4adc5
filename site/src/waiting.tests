// Waits on the page: the field that sets one, and the card that gives it.
import test_tabs { BrowserTab, css, open_tab, role, wait }
import ./page {
  chalked, choose_command, example_steps, findings, open_plan, open_section, set_slider, set_wait,
  steps,
}
import ./rules/pegs { pegged }
import ./rules/samples { open_ground }

with test_tabs

const field = "Wait in seconds"
const range = "Give a wait from 1 to 600 seconds."
const refusal = "That wait wouldn't fit on the track."

fn shown_wait(tab: BrowserTab, position: Int) -> Text? {
  choose_command(tab, position)
  if tab.is_visible(field) { tab.value(field) } else { none }
}

// Opens the card, and reads each wait with the number of its line.
fn card_waits(tab: BrowserTab) -> List<Text> {
  open_section(tab, "Calling card")
  lines = tab.texts(css("li:has(.wait) .ordinal"))
  waits = tab.texts(css(".wait"))
  open_section(tab, "Rehearsal")
  List.filled_by(waits.size, i => "{lines[i]}: {waits[i]}")
}

fn finishing_spots(tab: BrowserTab) -> List<Text> {
  open_section(tab, "Finish")
  spots = tab.texts(css(".finish-report [role=row], .finish-report tr"))
  open_section(tab, "Rehearsal")
  spots
}

test "the field shows the wait of each command that doesn't come on the move" {
  tab = open_tab("/")
  expect List.filled_by(9, position => shown_wait(tab, position))
    == ["2", none, none, none, none, none, none, "3", "3"]
  expect card_waits(tab) == []
}

test "two minutes' silence moves only its own command, and one Undo takes it back" {
  set_time_limit(120s)
  tab = open_tab("/")
  listed = findings(tab)
  tab.type("Step", "103")
  tab.click("Add Left turn")
  set_wait(tab, 9, "120")
  expect steps(tab) == example_steps + [313] and tab.value(field) == "120"
  expect findings(tab) == listed and listed.size == 2
  expect card_waits(tab) == ["10: Wait 2:00"]
  tab.click("Undo")
  expect steps(tab) == example_steps + [103]
}

test "later commands move with a wait, whether or not the box is ticked, and finish where they did" {
  set_time_limit(120s)
  tab = open_tab("/")
  spots = finishing_spots(tab)
  choose_command(tab, 7)
  if each(false, true) { tab.click("Later commands move with it") }
  set_wait(tab, 7, "5")
  expect steps(tab) == [5, 9, 25, 35, 49, 69, 84, 93, 99]
  set_wait(tab, 0, "15")
  expect steps(tab) == [27, 31, 47, 57, 71, 91, 106, 115, 121]
  expect card_waits(tab) == ["1: Wait 0:15"]
  expect finishing_spots(tab) == spots and spots.size == 16
}

test "a wait is kept in steps, and can be made shorter" {
  set_time_limit(120s)
  tab = open_tab("/")
  set_wait(tab, 8, "13")
  expect steps(tab)[8] == 115
  set_slider(tab, "Steps a minute", 60)
  expect steps(tab)[8] == 115 and shown_wait(tab, 8) == "24"
  expect card_waits(tab) == ["9: Wait 0:24"]
  set_wait(tab, 8, "8")
  expect steps(tab) == example_steps[..8] + [99] and card_waits(tab) == []
}

test "a pegged route keeps its pegs and its wait" {
  set_time_limit(120s)
  tab = open_tab("/")
  tab.click("Peg the route")
  pegs = chalked(tab)
  set_slider(tab, "Stride", 54)
  set_wait(tab, 0, "15")
  expect steps(tab) == [27, 33, 51, 63, 79, 103, 120, 127, 133]
  expect chalked(tab) == pegs
  expect tab.texts(css("li:nth-child(4) .chalk")) == ["Peg 28.9 m east, 16.5 m south"]
  set_slider(tab, "Stride", 64)
  expect steps(tab) == [27, 31, 47, 57, 71, 91, 106, 113, 119]
}

test "anything but a whole number from 1 to 600 is answered once with that range" {
  set_time_limit(120s)
  key = each("enter", "tab")
  tab = open_tab("/")
  choose_command(tab, 8)
  for text in ["0", "601", "2.5", "", "-5", "2:00", "1e999"] {
    tab.type(field, text)
    tab.press(key)
    expect tab.count(css("[data-kind=error]"), showing: range) == 1
    expect tab.value(field) == "3" and steps(tab) == example_steps and tab.is_disabled("Undo")
    wait(10s)
  }

  for (text, step, shown) in [("600", 1171, "600"), ("1", 95, "2")] {
    tab.type(field, text)
    tab.press(key)
    expect steps(tab)[8] == step and tab.value(field) == shown and not tab.is_visible(range)
  }
}

test "a wait that wouldn't fit is refused, pegged or not" {
  set_time_limit(120s)
  plan = open_ground(9, [(5, :step_off), (25, :halt), (31, :left_turn), (1901, :right_turn)])
  tab = open_plan(if each(false, true) { pegged(plan) } else { plan })
  set_wait(tab, 2, "120")
  expect tab.count(css("[data-kind=error]"), showing: refusal) == 1 and tab.value(field) == "3"
  expect steps(tab) == [5, 25, 31, 1901] and tab.is_disabled("Undo")
  set_wait(tab, 2, "30")
  expect steps(tab) == [5, 25, 79, 1949]
}

test "passing through the field changes nothing, but typing what it shows sets that wait" {
  // 7 steps take 3.9 seconds, and 6 take 3.3.
  tab = open_plan(open_ground(9, [(5, :step_off), (25, :halt), (32, :left_turn)]))
  choose_command(tab, 2)
  tab.press_in(field, "enter")
  tab.press("tab")
  expect tab.value(field) == "3" and tab.is_disabled("Undo")
  set_wait(tab, 2, "3")
  expect steps(tab) == [5, 25, 31]
}
