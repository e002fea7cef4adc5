// A plan, marched through from start to finish.
import math { pi }
import ./march { March, are_laid_out_alike }
import ./orders
import ./plan { Plan }
import ./route { Pose, Route }
import ./strides { Flag }
import ./vector { Bounds, Vector }

pub type Rehearsal {
  pub readonly plan: Plan,
  pub readonly march: March,
  pub readonly route: Route,
  pub readonly flags: List<Flag>,
  pub readonly longest: List<Int>,
}
  // All that the page draws belongs to this plan.
  claim @march == March(@plan.track, @plan.ranks, @plan.pace)
  claim orders.is_march_of(@march, @plan.track, @plan.ranks, @plan.pace)
  claim are_laid_out_alike(@march.bends, @plan.track, @plan.ranks)
  claim identical(@route, Route(@plan.square.start_pose(), @march.bends))
  claim strides.miss_nothing(@flags, @march, @plan.ranks)
  claim strides.are_all_true(@flags, @march, @plan.ranks)
  claim strides.are_the_longest(@longest, @march, @plan.ranks)

pub fn Rehearsal.new(plan: Plan) -> Rehearsal {
  claim identical(result.plan, plan)

  march = March(plan.track, plan.ranks, plan.pace)
  Rehearsal {
    plan,
    march,
    route: Route(plan.square.start_pose(), march.bends),
    flags: strides.flags(march, plan.ranks),
    longest: strides.longest(march, plan.ranks),
  }
}

pub fn Rehearsal.pose(self, member: Size, step: Int) -> Pose {
  require 0 <= step < @march.beats.size
  claim identical(result, @route.locate(@plan.ranks.station(member, @march.beats[step].traveled)))

  @route.locate(@march.station(@plan.ranks, member, step))
}

// Where the middle of the front rank is as this step lands.
pub fn Rehearsal.front(self, step: Int) -> Pose {
  @route.pose_at(F64(@march.beats[min(step, @march.last_step())].traveled))
}

// The line that a member follows, from forming up to the finish.
pub fn Rehearsal.trail(self, member: Size) -> List<Vector> {
  List.filled_by(@march.beats.size, step => @pose(member, step).spot)
}

// The ground that the square, the pegs and the whole march take up.
pub fn Rehearsal.bounds(self) -> Bounds {
  var spots = @plan.square.corners.map(corner => corner.spot()) + @trail(0)
  spots.append(@trail(@plan.ranks.members.size - 1))
  if @plan.anchors is some(anchors) { spots.append(anchors.filter_map(anchor => anchor.peg)) }
  for landmark in @plan.square.landmarks {
    extent = Bounds.around([landmark.at.spot()]).padded(F64(landmark.radius))
    spots.extend([extent.low, extent.high])
  }

  Bounds.around(spots)
}

// A marcher at one moment. `facing` is the body's bearing, and `gaze` is the head's, from the body.
// `left_foot` is how far that foot is ahead of the body, and the right is as far behind.
pub data Figure {
  key member: Size,
  spot: Vector,
  facing: F64,
  gaze: F64,
  left_foot: F64,
  is_overstriding: Bool,
}

// Feet that are marking time are drawn as if they took a stride of this length.
const marking_swing = 30

// `time` counts steps, and each step lands as it reaches that whole number.
pub fn Rehearsal.figures(self, time: F64) -> List<Figure> {
  claim result.size == @plan.ranks.members.size

  // From when a step lands until the next does, those who are marked are those who are flagged.
  claim if time.floor().to_int() is some(landed) and 0 <= landed < @march.beats.size {
    every member, figure in result {
      figure.member == member
        and figure.is_overstriding
          == any flag in @flags { flag.member == member and flag.steps.has(landed) }
    }
  }

  step = time.floor().to_int_clamped(0, @march.last_step())
  List.filled_by(@plan.ranks.members.size, member => @figure(member, step, time))
}

fn Rehearsal.figure(self, member: Size, step: Int, time: F64) -> Figure {
  require member < @plan.ranks.members.size, 0 <= step < @march.beats.size
  claim result.member == member
  claim result.is_overstriding
    == any flag in @flags { flag.member == member and flag.steps.has(step) }

  (beat, next) = (@march.beats[step], @march.beats[min(step + 1, @march.last_step())])
  further = F64(next.traveled - beat.traveled) * (time - F64(step))
  pose = @route.locate(@march.station(@plan.ranks, member, step), further: further)
  stride = @march.stride(@plan.ranks, member, step)
  swing = if beat.gait == :marking { marking_swing } else { stride }
  Figure {
    member,
    spot: pose.spot,
    facing: pose.bearing + F64(beat.quarter_turns * 90),
    gaze: F64((beat.eyes?.sign else 0) * 55),
    left_foot: -(time * pi).cos() * F64(swing) / 2.0,
    is_overstriding: not @plan.ranks.is_within_limit(member, stride),
  }
}
