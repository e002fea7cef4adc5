// What can go wrong on the ground, other than a stride that's too long.
import ./rehearsal { Rehearsal }
import ./square { Kind }
import ./vector { Vector }

// Ranks that are closer than this, in centimeters, tread on each other's heels.
const least_distance = 45

pub type Trouble = off_the_square | runs_into(Kind)

// The first step on which it happens, and everyone that it ever happens to.
pub data Hazard { trouble: Trouble, step: Int, members: List<Size> }

fn hazards_of(rehearsal: Rehearsal) -> List<Hazard> {
  square = rehearsal.plan.square
  trails = List.filled_by(rehearsal.plan.ranks.members.size, member => rehearsal.trail(member))
  var found = List<Hazard>()
  if search(trails, :off_the_square, spot => not square.has(spot)) is some(hazard) {
    found.push(hazard)
  }

  for landmark in square.landmarks {
    if search(trails, :runs_into(landmark.kind), spot => landmark.blocks(spot)) is some(hazard) {
      found.push(hazard)
    }
  }

  found.sorted_by(hazard => hazard.step)
}

fn search(trails: [List<Vector>], trouble: Trouble, is_bad: fn(Vector) -> Bool) -> Hazard? {
  var members = List<Size>(), steps = List<Int>()
  for member, trail in trails {
    steps.push(trail.find_where(spot => is_bad(spot)) else continue)
    members.push(member)
  }

  Hazard { trouble, step: try steps.min(), members }
}

// A wheel so tight that the ranks close up to `distance` on its inside.
pub data Squeeze { key call: Size, distance: Int }

fn squeezes_of(rehearsal: Rehearsal) -> List<Squeeze> {
  ranks = rehearsal.plan.ranks
  if ranks.rank_count() == 1 { return [] }
  rehearsal.march.bends
    .map(bend => {
      covered = min(ranks.distance, bend.length)
      lost = ranks.file_offsets().map(across => bend.extra(across, covered)).min() else 0
      Squeeze { call: bend.call, distance: ranks.distance + lost }
    })
    .filter(squeeze => squeeze.distance < least_distance)
}

// `count` is of everything that's to be put right, including long strides and unheeded commands.
pub data Review { hazards: List<Hazard>, squeezes: List<Squeeze>, never_halts: Bool, count: Int }

pub fn Review.new(rehearsal: Rehearsal) -> Review {
  // The page says "Ready for parade" when the count is 0.
  claim result.count >= rehearsal.flags.size + rehearsal.march.unheeded.size
  claim if result.count == 0 { rehearsal.march.finish().gait == :halted }

  (hazards, squeezes) = (hazards_of(rehearsal), squeezes_of(rehearsal))
  never_halts = rehearsal.march.finish().gait != :halted
  on_the_ground = hazards.size + squeezes.size + Int(never_halts)
  count = on_the_ground + rehearsal.flags.size + rehearsal.march.unheeded.size
  Review { hazards, squeezes, never_halts, count }
}
