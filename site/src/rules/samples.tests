// Small parades for the rules' tests, with numbers that are easy to work with by hand.
import ./drill { Drill }
import ./example
import ./march { Pace, Stride }
import ./pegs
import ./plan { Plan }
import ./ranks { Files, Member, Ranks, Spacing }
import ./square { Point, Square }
import ./track { Call, Degrees, Radius, Step, Track, Wheel }
import ./tradition { Preset }

pub const easy_pace = Pace { cadence: 120, stride: 60, short_percent: 50 }

pub fn track_of(calls: [(Step, Drill)]) -> Track {
  var track = Track(Preset.commonwealth.tradition())
  for (step, drill) in calls { _ = track.add(Call { step, drill }) }
  track
}

pub fn steps_of(track: Track) -> List<Int> { track.calls.map(call => call.step) }

// Two ranks of three. In a wheel of the usual size the files are 3, 4 and 5 meters from its center.
pub fn threes() -> Ranks {
  members = ["Ann", "Bob", "Cy", "Dee", "Ed", "Flo"].map(name => Member { name })
  Ranks { members, files: 3, interval: 100, distance: 120 }
}

pub fn left_wheel(step: Step, degrees: Degrees, inside_radius: Radius) -> Call {
  Call { step, drill: :left_wheel, wheel: Wheel { degrees, inside_radius } }
}

// Nameless marchers in threes, facing east in the middle of an empty square of 100 m by 100 m.
pub fn open_ground(marchers: Size, calls: [(Step, Drill)], wheels: [Call] = []) -> Plan {
  var track = track_of(calls)
  for wheel in wheels { _ = track.add(wheel) }
  corners = [(0, 0), (10_000, 0), (10_000, 10_000), (0, 10_000)].map(((x, y)) => Point { x, y })
  members = List.filled(marchers, Member { name: "" })
  Plan {
    title: "Trial",
    square: Square { corners, landmarks: [], start: Point { x: 5000, y: 5000 }, bearing: 90 },
    ranks: Ranks { members, files: 3, interval: 110, distance: 130 },
    pace: Pace { cadence: 108, stride: 64 },
    track,
  }
}

// The wheel's peg is at (67.5 m, 50 m), and the halt's at (67.5 m, 32.5 m).
pub fn pegged_corner() -> Plan {
  pegs.pegged(open_ground(9, [(5, :step_off), (25, :left_wheel), (55, :halt), (61, :left_turn)]))
}

// Each command's peg, to the nearest centimeter.
pub fn pegs_of(plan: Plan) -> List<(Int, Int)?> {
  List.filled_by(plan.track.calls.size, position => {
    plan.peg_of(position)
      .map(peg => (peg.x.round().to_int_clamped(), peg.y.round().to_int_clamped()))
  })
}

pub fn counts_of(plan: Plan) -> List<Int> { (plan.anchors else []).map(anchor => anchor.count) }

pub data Shape { files: Files, interval: Spacing, distance: Spacing, stride: Stride }
pub data Turn { is_left: Bool, wait: u8, wheel: Wheel }

// The wheels come close together, so that a column is often in two at once.
pub fn plan_of(shape: Shape, turns: [Turn]) -> Plan {
  members = List.filled(shape.files * 3, Member { name: "" })
  ranks = Ranks { members, files: shape.files, interval: shape.interval, distance: shape.distance }
  var track = track_of([(5, :step_off)]), step = 5
  for turn in turns {
    step += Int(turn.wait) % 24
    _ = track.add(Call {
      step,
      drill: if turn.is_left { :left_wheel } else { :right_wheel },
      wheel: turn.wheel,
    })
  }

  Plan { ..example.blank_parade(), ranks, track, pace: Pace { cadence: 100, stride: shape.stride } }
}
