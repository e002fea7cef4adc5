// What the marchers can count on in any rehearsal. These go from the plan to what the page draws,
// and so join up the claims of the other files. Nothing here is run.
import ./bend
import ./orders { ground_gained }
import ./rehearsal { Rehearsal }

spec fn is_flagged(rehearsal: Rehearsal, member: Size, step: Int) -> Bool {
  any flag in rehearsal.flags { flag.member == member and flag.steps.has(step) }
}

// A member is flagged just when their stride is over their limit. On the straight that stride is
// the pace, and within a wheel it's the pace in proportion to their radius, rounded up.
pub proof fn strides_follow_the_pace(rehearsal: Rehearsal, member: Size, step: Int) {
  require member < rehearsal.plan.ranks.members.size, 1 <= step < rehearsal.march.beats.size

  spec march = rehearsal.march
  spec ranks = rehearsal.plan.ranks
  spec pace = ground_gained(march.beats[step].gait, rehearsal.plan.pace)
  spec from = ranks.station(member, march.beats[step - 1].traveled)
  spec stated = ranks.members[member].limit
  spec stride = march.stride(ranks, member, step)
  claim is_flagged(rehearsal, member, step) == (stated is some(limit) and stride > limit)
  claim if every bend in march.bends { not bend.touches(from.along, from.along + pace) } {
    stride == pace
  }

  claim every bend in march.bends {
    if bend.start <= from.along and from.along + pace < bend.start + bend.length {
      (stride - 1) * bend.radius < pace * bend.radius_at(from.across) <= stride * bend.radius
    }
  }

  spec to = ranks.station(member, march.beats[step].traveled)

  // The step takes the member one pace along the route.
  prove to.along - from.along == pace and pace >= 0

  // `bend.stride` gives the proportion by the distance between those two points.
  prove stride == bend.stride(march.bends, from.across, from.along, to.along)

  // The prover is slow to put the pace for that distance inside a product.
  prove every wheel in march.bends {
    (to.along - from.along) * wheel.radius_at(from.across) == pace * wheel.radius_at(from.across)
  }
}

// However tight the wheels are, nobody is left standing or sent backward while the ranks march,
// and nobody moves while they halt or mark time.
pub proof fn everyone_moves_together(rehearsal: Rehearsal, member: Size, step: Int) {
  require member < rehearsal.plan.ranks.members.size, 1 <= step < rehearsal.march.beats.size

  spec stride = rehearsal.march.stride(rehearsal.plan.ranks, member, step)
  claim if rehearsal.march.beats[step].gait is :full | :short { stride > 0 } else { stride == 0 }
}

// Through a wheel, a rank turns as a spoke does. Its members have all come equally far round, and
// each keeps to a circle of their own, one interval from their neighbor's.
pub proof fn ranks_wheel_as_spokes(rehearsal: Rehearsal, member: Size, step: Int) {
  require member < rehearsal.plan.ranks.members.size, 0 <= step < rehearsal.march.beats.size

  spec march = rehearsal.march
  spec ranks = rehearsal.plan.ranks
  spec own = march.station(ranks, member, step)
  claim own.across == march.station(ranks, member, 0).across
  claim if member % ranks.files > 0 {
    left = march.station(ranks, member - 1, step)
    own.along == left.along and every bend in march.bends {
      bend.radius_at(own.across) - bend.radius_at(left.across)
        == (if bend.side == :left { ranks.interval } else { -ranks.interval })
    }
  }

  // Nobody is inside the radius that was set, but for a centimeter where the width won't halve.
  claim every bend in march.bends {
    bend.radius_at(own.across) >= rehearsal.plan.track.calls[bend.call].wheel.inside_radius - 1
  }
}

// The march is measured on those who are there, even if they're too few to fill a rank. The route
// runs down their middle, and the one on the inside of a wheel walks the radius that was set.
pub proof fn the_flanks_are_marchers(rehearsal: Rehearsal) {
  spec ranks = rehearsal.plan.ranks
  spec left = ranks.station(0, 0).across
  spec right = ranks.station(min(ranks.files, ranks.members.size) - 1, 0).across
  claim (left + right).abs() <= 1
  claim every bend in rehearsal.march.bends {
    inside = bend.radius_at(if bend.side == :left { left } else { right })
    (inside - rehearsal.plan.track.calls[bend.call].wheel.inside_radius).abs() <= 1
  }
}

// On the ground, a rank faces one way. Everyone comes to the very spot where the one ahead was,
// facing as they did, once the column has gone on by the distance between ranks.
pub proof fn files_follow_their_leaders(rehearsal: Rehearsal, member: Size, traveled: u32) {
  require member < rehearsal.plan.ranks.members.size

  spec route = rehearsal.route
  spec ranks = rehearsal.plan.ranks
  spec own = route.locate(ranks.station(member, Int(traveled) + ranks.distance))
  claim if member % ranks.files > 0 {
    identical(
      own.bearing,
      route.locate(ranks.station(member - 1, Int(traveled) + ranks.distance)).bearing,
    )
  }

  claim if member >= ranks.files {
    identical(own, route.locate(ranks.station(member - ranks.files, traveled)))
  }
}
