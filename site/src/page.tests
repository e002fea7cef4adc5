// What the page's tests share.
import json
import test_tabs { BrowserTab, css, open_blank_tab, open_tab, role }
import ./rules/drill { Drill }
import ./rules/plan { Plan }
import ./rules/samples { easy_pace, threes, track_of }
import ./rules/square { Point, Square }
import ./rules/track { Step }
import ./views/track_lanes { left_edge, step_width }

// Six marchers heading east from (5 m, 15 m), on a square of 30 m by 20 m. Cy, on the right of the
// front rank, can stride 70 cm, and Bob beside him can stride 80.
pub fn small_plan(placed: [(Step, Drill)]) -> Plan {
  corners = [(0, 0), (3000, 0), (3000, 2000), (0, 2000)].map(((x, y)) => Point { x, y })
  square = Square { corners, landmarks: [], start: Point { x: 500, y: 1500 }, bearing: 90 }
  var ranks = threes()
  ranks.members[1].limit = 80
  ranks.members[2].limit = 70
  Plan { title: "Trial", square, ranks, pace: easy_pace, track: track_of(placed) }
}

// They go 3 m east, wheel left round a circle of 4 m, and halt 3.92 m further north.
pub fn one_wheel() -> Plan { small_plan([(5, :step_off), (9, :left_wheel), (25, :halt)]) }

pub const example_steps: List<Int> = [5, 9, 25, 35, 49, 69, 84, 91, 97]

pub fn open_section(tab: BrowserTab, section: Str) { tab.click(role(:tab, section)) }

pub fn open_plan(plan: Plan, section: Str = "Rehearsal") -> BrowserTab {
  tab = open_blank_tab()
  tab.visit("/")
  tab.store(:local, "parade", json.encode(plan))
  tab.reload()
  if section != "Rehearsal" { open_section(tab, section) }
  tab
}

// A first visit, in a laptop's window.
pub fn open_example(section: Str = "Rehearsal") -> BrowserTab {
  tab = open_tab("/")
  tab.resize(1280, 800)
  if section != "Rehearsal" { open_section(tab, section) }
  tab
}

pub fn findings(tab: BrowserTab) -> List<Text> { tab.texts(css(".findings li p")) }

// One attribute of each element that matches. They have to share a parent.
pub fn attributes(tab: BrowserTab, selector: Str, name: Str) -> List<Text> {
  List.filled_by(tab.count(css(selector)), index => {
    tab.attribute(css(":nth-child({index + 1} of {selector})"), name) else ""
  })
}

// Each command on the track, as in "Halt, step 25, left foot".
pub fn calls(tab: BrowserTab) -> List<Text> { attributes(tab, ".chip-call", "aria-label") }

pub fn steps(tab: BrowserTab) -> List<Int> {
  calls(tab).filter_map(call => call.split_text(", ").list()[1].strip_prefix("step ")?.to_int())
}

pub fn choose_command(tab: BrowserTab, position: Int) { tab.click(css("#call-{position}")) }

pub fn enter(tab: BrowserTab, field: Str, text: Str) {
  tab.type(field, text)
  tab.press("enter")
}

pub fn set_step(tab: BrowserTab, position: Int, text: Str) {
  choose_command(tab, position)
  enter(tab, "On step", text)
}

pub fn set_wait(tab: BrowserTab, position: Int, text: Str) {
  choose_command(tab, position)
  enter(tab, "Wait in seconds", text)
}

// Opens Ranks, and sets one of its sliders.
pub fn set_slider(tab: BrowserTab, label: Str, number: Int) {
  open_section(tab, "Ranks")
  tab.type(label, "{number}")
}

pub fn heading(tab: BrowserTab) -> Text { tab.texts(css(".findings h2")).join("") }

// Opens the card, and reads the pegs that it gives.
pub fn chalked(tab: BrowserTab) -> List<Text> {
  open_section(tab, "Calling card")
  tab.texts(css(".chalk"))
}

// Opens Finish, and reads a marcher's two measurements.
pub fn finish_of(tab: BrowserTab, name: Str) -> Text {
  open_section(tab, "Finish")
  cells = tab.texts(css("tbody td")).filter(text => not text.is_empty())
  row = cells.find(name) else panic("everyone has a row")
  "{cells[row + 1]}, {cells[row + 2]}"
}

// A spot on an element, in pixels from its top left, or in a drawing's own units.
pub data Spot { on: Text, x: F64, y: F64 }

pub fn Spot.moved(self, right: F64, down: F64 = 0.0) -> Spot {
  Spot { ..self, x: @x + right, y: @y + down }
}

// The middle of a step, in the track's row of commands.
pub fn on_step(step: Int) -> Spot {
  Spot { on: css(".lanes"), x: F64(left_edge(step) + step_width / 2), y: 20.0 }
}

// The pixels from a step of the track to the next on the same foot.
pub const two_steps = F64(2 * step_width)

// A spot under Square, in meters.
pub fn on_ground(x: F64, y: F64) -> Spot {
  Spot { on: css(".drawing-board"), x: x * 100.0, y: y * 100.0 }
}

// The middle of a target, as a spot of `.app`. That stays put, whatever moves on the page.
pub fn middle_of(tab: BrowserTab, target: Str) -> Spot {
  (box, page) = (tab.bounding_box(target), tab.bounding_box(css(".app")))
  Spot { on: css(".app"), x: box.x - page.x, y: box.y - page.y }.moved(
    box.width / 2.0,
    down: box.height / 2.0,
  )
}

pub type Press = click | shaky_click | tap

pub fn point_at(tab: BrowserTab, spot: Spot) { tab.point_at(spot.on, spot.x, spot.y) }

// Presses on the first spot and moves through the others, without letting go. A tap uses a finger.
pub fn hold(tab: BrowserTab, path: [Spot], press: Press = :click) {
  if press == :tap {
    tab.finger_down(path[0].on, path[0].x, path[0].y)
    for spot in path[1..] { tab.finger_move(spot.on, spot.x, spot.y) }
  } else {
    point_at(tab, path[0])
    tab.pointer_down()
    for spot in path[1..] { point_at(tab, spot) }
  }
}

pub fn drag(tab: BrowserTab, path: [Spot], press: Press = :click) {
  hold(tab, path, press: press)
  if press == :tap { tab.finger_up() } else { tab.pointer_up() }
}

// Holds whatever is at a spot on the ground, and moves it in two goes. All of these are in meters.
pub fn pull(tab: BrowserTab, x: F64, y: F64, east: F64, south: F64) {
  hold(tab, [0.0, 0.5, 1.0].map(part => on_ground(x + east * part, y + south * part)))
}

// This keeps to one spot of the screen, as a person does, whatever the press moves there.
pub fn press_on(tab: BrowserTab, target: Str, press: Press) {
  spot = middle_of(tab, target)
  if press == :shaky_click { return drag(tab, [spot, spot.moved(2.0)]) }
  drag(tab, [spot], press: press)
}
