// Pegs a route to the ground, by planting its commands' pegs and noting their counts.
import ./march { March }
import ./plan { Anchor, Plan }
import ./route { Route }
import ./spots { is_obeyed_on_the_move, spot_of }
import ./track { Track }
import ./vector { Vector }

// The steps from the word before, or from step 0.
pub spec fn count_on(track: Track, position: Int) -> Int {
  require 0 <= position < track.calls.size

  track.calls[position].step - (if position == 0 { 0 } else { track.calls[position - 1].step })
}

// Whether a command's peg, if it has one, is on its very spot.
pub spec fn is_on_its_peg(plan: Plan, position: Size) -> Bool {
  plan.peg_of(position) is none or identical(plan.peg_of(position), marched_spot(plan, position))
}

// A command's spot, when the whole plan is marched through.
spec fn marched_spot(plan: Plan, position: Size) -> Vector? {
  if position >= plan.track.calls.size { return none }
  march = March(plan.track, plan.ranks, plan.pace)
  spot_of(plan, march, Route(plan.square.start_pose(), march.bends), position)
}

pub fn pegged(plan: Plan) -> Plan {
  claim identical(result, Plan { ..plan, anchors: result.anchors })
  claim result.anchors is some(anchors) and every i, anchor in anchors {
    anchor.count == count_on(plan.track, i) and is_on_its_peg(result, i)
  }

  Plan { ..plan, anchors: fresh_anchors(plan, List.filled(plan.track.calls.size, none)) }
}

// Notes every count, and pegs each command that comes on the move, unless it has a peg to keep.
pub fn fresh_anchors(plan: Plan, kept: [Vector?]) -> List<Anchor> {
  require kept.size == plan.track.calls.size

  march = March(plan.track, plan.ranks, plan.pace)
  route = Route(plan.square.start_pose(), march.bends)
  calls = plan.track.calls
  List.filled_by(calls.size, position => Anchor {
    count: calls[position].step - plan.track.word_before(position),
    peg: if kept[position] is none and is_obeyed_on_the_move(plan, march, position) {
      spot_of(plan, march, route, position)
    } else {
      kept[position]
    },
  })
}
