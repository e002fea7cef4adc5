// Small parades for the rules' tests, with numbers that are easy to work with by hand.
import ./drill { Drill }
import ./march { Pace }
import ./ranks { Member, Ranks }
import ./track { Call, Step, Track }
import ./tradition { Preset }

pub const easy_pace = Pace { cadence: 120, stride: 60, short_percent: 50 }

pub fn track_of(calls: [(Step, Drill)]) -> Track {
  var track = Track(Preset.commonwealth.tradition())
  for (step, drill) in calls { _ = track.add(Call { step, drill }) }
  track
}

// Two ranks of three. In a wheel of the usual size the files are 3, 4 and 5 meters from its center.
pub fn threes() -> Ranks {
  members = ["Ann", "Bob", "Cy", "Dee", "Ed", "Flo"].map(name => Member { name })
  Ranks { members, files: 3, interval: 100, distance: 120 }
}
