// Holds each member's strides up against the limit that they've stated.
import ./bend { Bend }
import ./march { March }
import ./ranks { Ranks }

// A member who's asked for too much, and every step on which that happens.
pub data Flag { key member: Size, name: Text, steps: List<Int> }

// Any stride beyond a member's limit is flagged, under their name.
pub spec fn miss_nothing(flags: [Flag], march: March, ranks: Ranks) -> Bool {
  every member in 0..ranks.members.size {
    every step in 0..march.beats.size {
      if ranks.members[member].limit is some(limit) and march.stride(ranks, member, step) > limit {
        any flag in flags {
          flag.member == member and flag.name == ranks.name_of(member) and flag.steps.has(step)
        }
      }
    }
  }
}

// Nobody is flagged for a stride that they can manage, or under another's name.
pub spec fn are_all_true(flags: [Flag], march: March, ranks: Ranks) -> Bool {
  every flag in flags {
    flag.member < ranks.members.size
      and flag.name == ranks.name_of(flag.member)
      and not flag.steps.is_empty()
      and every step in flag.steps {
        0 <= step < march.beats.size
          and ranks.members[flag.member].limit is some(limit)
          and march.stride(ranks, flag.member, step) > limit
      }
  }
}

pub fn flags(march: March, ranks: Ranks) -> List<Flag> {
  claim miss_nothing(result, march, ranks)
  claim are_all_true(result, march, ranks)

  // Each member is listed once.
  claim every i in 1..result.size { result[i - 1].member < result[i].member }

  var found = List<Flag>()
  for member in 0..ranks.members.size {
    steps = steps_over_limit(march, ranks, member)
    if not steps.is_empty() {
      found.push(Flag { member, name: ranks.name_of(member), steps })
    }
  }

  found
}

fn steps_over_limit(march: March, ranks: Ranks, member: Size) -> List<Int> {
  require member < ranks.members.size
  claim every step in 0..march.beats.size {
    ranks.is_within_limit(member, march.stride(ranks, member, step)) or result.has(step)
  }

  claim every step in result {
    0 <= step < march.beats.size
      and not ranks.is_within_limit(member, march.stride(ranks, member, step))
  }

  var steps = List<Int>()
  for step in 0..march.beats.size {
    if not ranks.is_within_limit(member, march.stride(ranks, member, step)) { steps.push(step) }
  }

  steps
}

// Steps that follow one another.
pub data Run { first: Int, last: Int }

pub fn runs_of(steps: [Int]) -> List<Run> {
  var runs = List<Run>()
  for step in steps.sorted() {
    if edit runs.last() is some(run) and step <= run.last + 1 {
      run.last = step
    } else {
      runs.push(Run { first: step, last: step })
    }
  }

  runs
}

expect runs_of([7, 3, 4, 4, 5]) == [Run { first: 3, last: 5 }, Run { first: 7, last: 7 }]

pub spec fn are_the_longest(longest: [Int], march: March, ranks: Ranks) -> Bool {
  longest.size == ranks.members.size and every member, most in longest {
    (every step in 0..march.beats.size { march.stride(ranks, member, step) <= most })
      and any step in 0..march.beats.size { march.stride(ranks, member, step) == most }
  }
}

// The longest stride that's asked of each place in the ranks, whoever stands there.
pub fn longest(march: March, ranks: Ranks) -> List<Int> {
  claim are_the_longest(result, march, ranks)

  List.filled_by(ranks.members.size, member => longest_of(march, ranks, member))
}

fn longest_of(march: March, ranks: Ranks, member: Size) -> Int {
  claim every step in 0..march.beats.size { march.stride(ranks, member, step) <= result }
  claim any step in 0..march.beats.size { march.stride(ranks, member, step) == result }

  var most = march.stride(ranks, member, 0)
  for step in 1..march.beats.size { most = max(most, march.stride(ranks, member, step)) }
  most
}

// The least and the most of some lengths.
pub data Spread { least: Int, most: Int }

fn widened(spread: Spread?, length: Int) -> Spread {
  so_far = spread else Spread { least: length, most: length }
  Spread { least: min(so_far.least, length), most: max(so_far.most, length) }
}

// The shortest and the longest stride that anyone takes in a wheel, if anyone gets that far.
pub fn strides_in(march: March, ranks: Ranks, bend: Bend) -> Spread? {
  claim every member in 0..ranks.members.size {
    every step in 1..march.beats.size {
      if march.is_wheeling_in(bend, ranks, member, step) {
        result is some(spread) and spread.least <= march.stride(ranks, member, step) <= spread.most
      }
    }
  }

  claim if result is some(spread) {
    is_taken_in(march, ranks, bend, spread.least) and is_taken_in(march, ranks, bend, spread.most)
  }

  var spread: Spread? = none
  for member in 0..ranks.members.size {
    for step in 1..march.beats.size {
      if march.is_wheeling_in(bend, ranks, member, step) {
        spread = widened(spread, march.stride(ranks, member, step))
      }
    }
  }

  spread
}

spec fn is_taken_in(march: March, ranks: Ranks, bend: Bend, stride: Int) -> Bool {
  any member in 0..ranks.members.size {
    any step in 1..march.beats.size {
      march.is_wheeling_in(bend, ranks, member, step)
        and march.stride(ranks, member, step) == stride
    }
  }
}

// The paces at which the column goes through a wheel, from its front rank to its rear.
pub fn paces_in(march: March, ranks: Ranks, bend: Bend) -> Spread? {
  var spread: Spread? = none
  for step in 1..march.beats.size {
    for rank in 0..ranks.rank_count() {
      if march.is_wheeling_in(bend, ranks, rank * ranks.files, step) {
        spread = widened(spread, march.beats[step].traveled - march.beats[step - 1].traveled)
      }
    }
  }

  spread
}

// The nearest member who could change places with this one, leaving both within their limits.
pub fn swap_partner(ranks: Ranks, longest: [Int], member: Size) -> Size? {
  require member < ranks.members.size, longest.size == ranks.members.size
  claim if result is some(other) {
    ranks.is_within_limit(member, longest[other]) and ranks.is_within_limit(other, longest[member])
  }

  // If anyone could, someone is offered, and nobody in a nearer rank could.
  spec rank = member / ranks.files
  claim every other in 0..ranks.members.size {
    if ranks.is_within_limit(member, longest[other])
        and ranks.is_within_limit(other, longest[member]) {
      result is some(offered)
        and offered < ranks.members.size
        and (offered / ranks.files - rank).abs() <= (other / ranks.files - rank).abs()
    }
  }

  List
    .filled_by(longest.size, other => other)
    .filter(other => {
      ranks.is_within_limit(member, longest[other])
        and ranks.is_within_limit(other, longest[member])
    })
    .min_by(other => {
      ((ranks.rank_of(other) - ranks.rank_of(member)).abs(), (other - member).abs())
    })
}
