// Finds where a column runs into itself. Lengths are in centimeters.
import math { pi }
import ./bend { Bend }
import ./rehearsal { Rehearsal }

// Two marchers who are closer than this have run into each other.
const least_gap = 45.0

// Nobody goes twice as fast as the middle of the column, even on the outside of the tightest wheel.
// So two marchers close by less than this for each centimeter that it goes.
const fastest_closing = 4.0

// The first two who meet, of whom `ahead` is in the earlier rank.
pub data Meeting { step: Int, ahead: Size, behind: Size }

// How far apart two members are, once the column has gone this far.
data Approach { traveled: Int, gap: F64, ahead: Size, behind: Size }

// Every rank follows the same path. If two of them meet, the front rank has already met the one
// that's as far behind it, so only the front rank has to be watched.
pub fn first_meeting(rehearsal: Rehearsal) -> Meeting? {
  ranks_behind = List.filled_by(rehearsal.plan.ranks.rank_count() - 1, i => i + 1)
  first = try ranks_behind
    .filter_map(rank => front_meets(rehearsal, rank))
    .min_by(approach => (approach.traveled, approach.gap))

  step = rehearsal.march.beats.partition_point(beat => beat.traveled < first.traveled)
  Meeting { step, ahead: first.ahead, behind: first.behind }
}

// This finds the very centimeter, but skips those in which nobody could have met.
fn front_meets(rehearsal: Rehearsal, rank: Size) -> Approach? {
  var traveled = 0
  while traveled <= rehearsal.march.finish().traveled {
    // Until the route between two ranks has doubled back, their files keep an interval apart. Two
    // of one file can close up in a wheel, but that's crowding. Once it has doubled back, they're
    // over a meter apart along their way, since no wheel has a radius of under 49 cm.
    turned =
      try half_turn_after(rehearsal.march.bends, traveled - rank * rehearsal.plan.ranks.distance)
    if traveled < turned {
      traveled = turned
      continue
    }

    nearest = nearest_to_front(rehearsal, rank, traveled)
    if nearest.gap < least_gap { return nearest }
    traveled += ((nearest.gap - least_gap) / fastest_closing).floor().to_int_clamped() + 1
  }

  none
}

// Where the wheels after this point of the route first add up to half a circle, if they ever do.
fn half_turn_after(bends: [Bend], from: Int) -> Int? {
  var to_turn = pi
  for bend in bends[bends.partition_point(it => it.end() <= from)..] {
    start = max(bend.start, from)
    needed = (to_turn * F64(bend.radius)).floor().to_int_clamped()
    if start + needed < bend.end() { return start + needed }
    to_turn -= F64(bend.end() - start) / F64(bend.radius)
  }

  none
}

fn nearest_to_front(rehearsal: Rehearsal, rank: Size, traveled: Int) -> Approach {
  (ranks, route) = (rehearsal.plan.ranks, rehearsal.route)
  front = List.filled_by(ranks.files, member => route.locate(ranks.station(member, traveled)).spot)
  var nearest: Approach? = none
  for behind in rank * ranks.files..min((rank + 1) * ranks.files, ranks.members.size) {
    spot = route.locate(ranks.station(behind, traveled)).spot
    for ahead, other in front {
      gap = (spot - other).length()
      if nearest is some(so_far) and so_far.gap <= gap { continue }
      nearest = Approach { traveled, gap, ahead, behind }
    }
  }

  nearest else panic("no rank is empty")
}
