// What the marchers can count on in any rehearsal. These go from the plan to what the page draws,
// and so join up the claims of the other files. Nothing here is run.
import ./orders { ground_gained }
import ./rehearsal { Rehearsal }

spec fn is_flagged(rehearsal: Rehearsal, member: Size, step: Int) -> Bool {
  any flag in rehearsal.flags { flag.member == member and flag.steps.has(step) }
}

// A member is flagged just when their stride is over their limit. On the straight that stride is
// the pace, and within a wheel it's the pace in proportion to their radius, rounded up.
pub proof fn strides_follow_the_pace(rehearsal: Rehearsal, member: Size, step: Int) {
  require member < rehearsal.plan.ranks.members.size, 1 <= step < rehearsal.march.beats.size

  spec march = rehearsal.march
  spec ranks = rehearsal.plan.ranks
  spec pace = ground_gained(march.beats[step].gait, rehearsal.plan.pace)
  spec from = ranks.station(member, march.beats[step - 1].traveled)
  spec stated = ranks.members[member].limit
  spec stride = march.stride(ranks, member, step)
  claim is_flagged(rehearsal, member, step) == (stated is some(limit) and stride > limit)
  claim if every bend in march.bends { not bend.touches(from.along, from.along + pace) } { stride == pace }
  claim every bend in march.bends {
    if bend.start <= from.along and from.along + pace < bend.start + bend.length {
      (stride - 1) * bend.radius < pace * bend.radius_at(from.across) <= stride * bend.radius
    }
  }
}

// However tight the wheels are, nobody is left standing or sent backward while the ranks march,
// and nobody moves while they halt or mark time.
pub proof fn everyone_moves_together(rehearsal: Rehearsal, member: Size, step: Int) {
  require member < rehearsal.plan.ranks.members.size, 1 <= step < rehearsal.march.beats.size

  spec stride = rehearsal.march.stride(rehearsal.plan.ranks, member, step)
  claim if rehearsal.march.beats[step].gait is :full | :short { stride > 0 } else { stride == 0 }
}
