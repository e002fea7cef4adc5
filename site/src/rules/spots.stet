// Where on the ground each command takes effect. Lengths are in centimeters.
import ./bend { middle_radius }
import ./drill { Drill }
import ./march { March, first_step_of }
import ./plan { Plan }
import ./ranks { Ranks }
import ./route { Pose, Route }
import ./track { Wheel }
import ./vector { Vector }

// Sines and cosines aren't exact, so two lengths that are this close count as the same.
pub const hair = 0.000_001

// A command's spot, given where the front rank stands on the step before it takes effect. A wheel's
// is its corner, where the straights into and out of it would cross.
pub fn spot_from(front: Pose, drill: Drill, wheel: Wheel, ranks: Ranks) -> Vector {
  if not drill.is_wheel() { return front.spot }
  half_angle = F64(min(wheel.degrees, 90)).to_radians() / 2.0
  front.ahead(F64(middle_radius(wheel, ranks)) * half_angle.tan()).spot
}

pub fn spot_of(plan: Plan, march: March, route: Route, position: Size) -> Vector {
  call = plan.track.calls[position]
  before = march.beats[first_step_of(call, plan.track) - 1]
  spot_from(route.pose_at(F64(before.traveled)), call.drill, call.wheel, plan.ranks)
}

// Whether the ranks gained ground on the step before the command takes effect.
pub fn comes_on_the_move(plan: Plan, march: March, position: Size) -> Bool {
  before = first_step_of(plan.track.calls[position], plan.track) - 1
  march.beats[before].traveled > march.beats[before - 1].traveled
}

pub fn is_obeyed_on_the_move(plan: Plan, march: March, position: Size) -> Bool {
  march.objection_to(position) is none and comes_on_the_move(plan, march, position)
}
