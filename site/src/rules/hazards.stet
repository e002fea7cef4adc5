// What can go wrong on the ground, other than a stride that's too long.
import ./bend { Bend, stride }
import ./march { March }
import ./meetings { Meeting, first_meeting }
import ./misses { Miss, misses_its_peg, misses_of }
import ./ranks { Station }
import ./rehearsal { Rehearsal }
import ./square { Kind }
import ./vector { Vector }

// Ranks that are closer than this, in centimeters, tread on each other's heels.
const least_distance = 45

// A stride can clear a flagpole, so the ground is looked at this often, in centimeters.
const mark_spacing = 5

pub type Trouble = off_the_square | runs_into(Kind)

// The first step on which it happens, and everyone that it ever happens to.
pub data Hazard { trouble: Trouble, step: Int, members: List<Size> }

fn hazards_of(rehearsal: Rehearsal) -> List<Hazard> {
  square = rehearsal.plan.square
  lanes = rehearsal.plan.ranks.file_offsets().map(across => lane_of(rehearsal, across))
  var found = List<Hazard>()
  if search(rehearsal, lanes, :off_the_square, spot => not square.has(spot)) is some(hazard) {
    found.push(hazard)
  }

  for landmark in square.landmarks {
    trouble = Trouble.runs_into(landmark.kind)
    if search(rehearsal, lanes, trouble, spot => landmark.blocks(spot)) is some(hazard) {
      found.push(hazard)
    }
  }

  found.sorted_by(hazard => hazard.step)
}

// A spot on the ground, and how far along the route it is.
data Mark { along: Int, spot: Vector }

// The line that everyone in a file follows, from the rear rank's start to the front rank's finish.
fn lane_of(rehearsal: Rehearsal, across: Int) -> List<Mark> {
  var lane = List<Mark>()
  for along in -rehearsal.plan.ranks.length()..rehearsal.march.finish().traveled by mark_spacing {
    lane.push(Mark { along, spot: rehearsal.route.locate(Station { along, across }).spot })
  }

  lane
}

fn search(
  rehearsal: Rehearsal,
  lanes: [List<Mark>],
  trouble: Trouble,
  is_bad: fn(Vector) -> Bool,
) -> Hazard? {
  (march, ranks) = (rehearsal.march, rehearsal.plan.ranks)
  bad_marks = lanes.map(lane => lane.filter(mark => is_bad(mark.spot)))
  var members = List<Size>(), steps = List<Int>()
  for member in 0..ranks.members.size {
    start = march.station(ranks, member, 0).along
    ahead = bad_marks[ranks.file_of(member)].first_where(mark => mark.along > start)

    // Where someone forms up and where they finish can each fall between two marks.
    traveled = if is_bad(rehearsal.pose(member, 0).spot) {
      0
    } else if ahead is some(mark) and mark.along - start <= march.finish().traveled {
      mark.along - start
    } else if is_bad(rehearsal.pose(member, march.last_step()).spot) {
      march.finish().traveled
    } else {
      continue
    }

    members.push(member)
    steps.push(march.beats.partition_point(beat => beat.traveled < traveled))
  }

  Hazard { trouble, step: try steps.min(), members }
}

// A wheel so tight that the ranks close up to `distance` on its inside.
pub data Squeeze { key call: Size, distance: Int }

fn squeezes_of(rehearsal: Rehearsal) -> List<Squeeze> {
  rehearsal.march.bends
    .filter_map(bend => squeeze_in(rehearsal, bend))
    .filter(squeeze => squeeze.distance < least_distance)
}

// The second rank goes further than those behind it, so nobody is more crowded than they are.
fn squeeze_in(rehearsal: Rehearsal, bend: Bend) -> Squeeze? {
  (march, ranks) = (rehearsal.march, rehearsal.plan.ranks)
  if march.finish().traveled <= bend.start { return none }

  // They're closest as they go into the wheel, or as the front rank comes out or stops short.
  var gaps = List<Int>()
  for along in [bend.start + ranks.distance, bend.end()] {
    front = min(along, march.finish().traveled)
    for member in ranks.files..min(2 * ranks.files, ranks.members.size) {
      own = ranks.station(member, front)
      gaps.push(stride(march.bends, own.across, own.along, front))
    }
  }

  Squeeze { call: bend.call, distance: try gaps.min() }
}

// A wheel of `degrees` that the front rank is still in at the last halt, having `turned` so many.
pub data CutShort { call: Size, turned: Int, degrees: Int }

fn cut_short_in(march: March) -> CutShort? {
  spec finish = march.finish()
  claim (result is not none)
    == (finish.gait == :halted
      and any bend in march.bends { finish.traveled < bend.start + bend.length })
  claim if result is some(cut) {
    any bend in march.bends {
      finish.traveled < bend.start + bend.length
        and cut.call == bend.call
        and cut.degrees == bend.degrees
    }
  }

  if march.finish().gait != :halted { return none }
  traveled = march.finish().traveled
  bend = try march.bends.first_where(it => traveled < it.end())
  CutShort { call: bend.call, turned: bend.degrees_at(traveled), degrees: bend.degrees }
}

// `count` is of everything that's to be put right, including long strides and unheeded commands.
pub data Review {
  hazards: List<Hazard>,
  squeezes: List<Squeeze>,
  meeting: Meeting?,
  cut_short: CutShort?,
  misses: List<Miss>,
  never_halts: Bool,
  count: Int,
}

pub fn Review.new(rehearsal: Rehearsal) -> Review {
  // The page says "Ready for parade" when the count is 0.
  claim result.count
    == rehearsal.flags.size
      + rehearsal.march.unheeded.size
      + result.hazards.size
      + result.squeezes.size
      + result.misses.size
      + Int(result.meeting is not none)
      + Int(result.cut_short is not none)
      + Int(result.never_halts)
  claim result.never_halts == (rehearsal.march.finish().gait != :halted)

  // A parade that's called ready ends at the halt, with its front rank through every wheel.
  spec finish = rehearsal.march.finish()
  claim if result.count == 0 { finish.gait == :halted }
  claim every bend in rehearsal.march.bends {
    if result.count == 0 { finish.traveled >= bend.start + bend.length }
  }

  // Nor does it miss any peg.
  claim every position in 0..rehearsal.plan.track.calls.size {
    if result.count == 0 { not misses_its_peg(rehearsal, position) }
  }

  (hazards, squeezes) = (hazards_of(rehearsal), squeezes_of(rehearsal))
  (meeting, cut_short) = (first_meeting(rehearsal), cut_short_in(rehearsal.march))
  misses = misses_of(rehearsal)
  never_halts = rehearsal.march.finish().gait != :halted
  on_the_ground = hazards.size
    + squeezes.size
    + misses.size
    + Int(never_halts)
    + Int(meeting is not none)
    + Int(cut_short is not none)
  count = on_the_ground + rehearsal.flags.size + rehearsal.march.unheeded.size
  Review { hazards, squeezes, meeting, cut_short, misses, never_halts, count }
}
