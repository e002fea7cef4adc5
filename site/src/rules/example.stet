// The plans that someone can start from.
import ./drill { Drill }
import ./march { Pace }
import ./plan { Plan }
import ./ranks { Member, Ranks, StrideLimit }
import ./square { Coordinate, Kind, Landmark, LandmarkRadius, Point, Square }
import ./track { Call, Radius, Step, Track, Wheel }
import ./tradition { Preset }

// Two members on the outside are asked for too much, so that there's something to put right.
pub fn memorial_parade() -> Plan {
  Plan {
    title: "Remembrance Parade, Market Square",
    square: market_square(),
    ranks: Ranks { members: association(), files: 3, interval: 110, distance: 130 },
    pace: Pace { cadence: 108, stride: 64 },
    track: march_to_the_memorial(),
  }
}

pub fn blank_parade() -> Plan {
  corners = [point(0, 0), point(4000, 0), point(4000, 2400), point(0, 2400)]
  Plan {
    title: "Our parade",
    square: Square { corners, landmarks: [], start: point(600, 2000), bearing: 90 },
    ranks: Ranks {
      members: List.filled(9, member("", none)),
      files: 3,
      interval: 110,
      distance: 130,
    },
    pace: Pace { cadence: 108, stride: 64 },
    track: Track(Preset.commonwealth.tradition()),
  }
}

fn point(x: Coordinate, y: Coordinate) -> Point { Point { x, y } }

fn landmark(kind: Kind, x: Coordinate, y: Coordinate, radius: LandmarkRadius) -> Landmark {
  Landmark { kind, at: point(x, y), radius }
}

fn market_square() -> Square {
  Square {
    corners: [
      point(400, 0), point(3400, 0), point(3800, 400), point(3800, 2000), point(0, 2000),
      point(0, 700),
    ],
    landmarks: [
      landmark(:memorial, 1800, 250, 200),
      landmark(:flagpole, 1350, 200, 50),
      landmark(:flagpole, 2250, 200, 50),
      landmark(:dais, 1500, 2000, 150),
      landmark(:fountain, 2600, 1150, 175),
      landmark(:tree, 550, 650, 175),
      landmark(:tree, 300, 1050, 125),
    ],
    start: point(800, 1650),
    bearing: 90,
  }
}

fn member(name: Str, limit: StrideLimit?) -> Member { Member { name, limit } }

fn association() -> List<Member> {
  [
    member("Arthur Bell", 70), member("Joan Okafor", 76), member("Sam Whitlock", 88),
    member("Ravi Menon", 90), member("Peter Lund", 68), member("Harold Finch", 80),
    member("Mary Doyle", 66), member("Ken Ashby", 72), member("Luis Ortega", none),
    member("Tom Price", 86), member("Ida Novak", 70), member("Edith Marsh", 72),
    member("Walter Reid", 65), member("Grace Tan", 75), member("Colin Frost", 90),
  ]
}

fn call(step: Step, drill: Drill, inside_radius: Radius = 300) -> Call {
  Call { step, drill, wheel: Wheel { inside_radius } }
}

fn march_to_the_memorial() -> Track {
  calls = [
    call(5, :step_off),
    call(9, :eyes_right),
    call(25, :eyes_front),
    call(35, :left_wheel, inside_radius: 400),
    call(49, :left_wheel, inside_radius: 250),
    call(69, :step_short),
    call(84, :mark_time),
    call(91, :halt),
    call(97, :right_turn),
  ]
  var track = Track(Preset.commonwealth.tradition())
  for next in calls {
    _ = track.add(next) catch _ { panic("the example's track is full") }
  }

  track
}
