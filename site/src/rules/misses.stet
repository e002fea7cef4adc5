// Finds the commands that miss their pegs. Lengths are in centimeters.
import ./pegs { is_on_its_peg }
import ./rehearsal { Rehearsal }
import ./spots { hair, spot_of }

// A command whose spot is further than this from its peg has missed it.
const leeway = 150.0

// A command that's obeyed, but with its spot this far from its peg.
pub data Miss { key call: Size, distance: F64 }

// Whether a command is obeyed with its spot over 1.5 m from its peg.
pub spec fn misses_its_peg(rehearsal: Rehearsal, position: Size) -> Bool {
  (plan, march) = (rehearsal.plan, rehearsal.march)
  position < plan.track.calls.size
    and plan.peg_of(position) is some(peg)
    and (every unheeded in march.unheeded { unheeded.call != position })
    and (spot_of(plan, march, rehearsal.route, position) - peg).length() > 150.000_001
}

pub fn misses_of(rehearsal: Rehearsal) -> List<Miss> {
  claim every position in 0..rehearsal.plan.track.calls.size {
    misses_its_peg(rehearsal, position) == any miss in result { miss.call == position }
  }

  // Each is listed once.
  claim every i in 1..result.size { result[i - 1].call < result[i].call }

  (plan, march) = (rehearsal.plan, rehearsal.march)
  var misses = List<Miss>()
  for position in 0..plan.track.calls.size {
    invariant every miss in misses {
      miss.call < position and misses_its_peg(rehearsal, miss.call)
    }

    invariant every done in 0..position {
      if misses_its_peg(rehearsal, done) {
        any miss in misses { miss.call == done }
      }
    }

    peg = plan.peg_of(position) else continue
    if march.objection_to(position) is not none { continue }
    distance = (spot_of(plan, march, rehearsal.route, position) - peg).length()
    if distance > leeway + hair { misses.push(Miss { call: position, distance }) }
  }

  misses
}

// Each function that plants a peg claims that its command is on it.
pub proof fn a_new_peg_is_not_missed(rehearsal: Rehearsal, position: Size) {
  require is_on_its_peg(rehearsal.plan, position)
  claim not misses_its_peg(rehearsal, position)
}
