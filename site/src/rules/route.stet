// Lays a march out on the ground. The route is the line that the middle of the column follows.
import ./bend { Bend }
import ./ranks { Station }
import ./vector { Vector, toward }

pub data Pose { spot: Vector, bearing: F64 }

pub fn Pose.ahead(self, distance: F64) -> Pose {
  Pose { ..self, spot: @spot + toward(@bearing) * distance }
}

pub fn Pose.to_the_right(self, distance: F64) -> Pose {
  Pose { ..self, spot: @spot + toward(@bearing + 90.0) * distance }
}

// A bend, and the straight that follows it.
data Leg { bend: Bend, entry: Pose }

fn Leg.pose_at(self, along: F64) -> Pose {
  (radius, sign) = (F64(@bend.radius), F64(@bend.side.sign))
  distance = along - F64(@bend.start)
  arc = min(distance, radius * F64(@bend.degrees).to_radians())
  center = @entry.to_the_right(sign * radius).spot
  bearing = @entry.bearing + sign * (arc / radius).to_degrees()
  Pose { spot: center, bearing }.to_the_right(-sign * radius).ahead(distance - arc)
}

pub type Route { start: Pose, legs: List<Leg> }

pub fn Route.new(start: Pose, bends: [Bend]) -> Route {
  var route = Route { start, legs: [] }
  for bend in bends { route.add(bend) }
  route
}

pub fn Route.add(edit self, bend: Bend) {
  entry = @pose_at(F64(bend.start))
  @legs.push(Leg { bend, entry })
}

// The rear ranks form up behind the start, where `along` is negative.
pub fn Route.pose_at(self, along: F64) -> Pose {
  entered = @legs.partition_point(leg => F64(leg.bend.start) <= along)
  if entered == 0 { @start.ahead(along) } else { @legs[entered - 1].pose_at(along) }
}

// Where someone is, once they're `further` centimeters past this station.
pub fn Route.locate(self, station: Station, further: F64 = 0.0) -> Pose {
  @pose_at(F64(station.along) + further).to_the_right(F64(station.across))
}
