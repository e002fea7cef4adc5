import ./example
import ./ranks { StrideLimit }
import ./rehearsal { Rehearsal }
import ./samples { easy_pace, threes, track_of }

fn limited(limits: [StrideLimit?]) -> Ranks {
  var ranks = threes()
  for member, limit in limits { ranks.members[member].limit = limit }
  ranks
}

// The right file strides 75 cm on steps 10 to 19, and 68 cm on step 20 as it comes out.
fn left_wheel() -> March {
  March(track_of([(5, :step_off), (9, :left_wheel)]), threes(), easy_pace)
}

test "a stride of exactly the limit isn't flagged, and one beyond it is" {
  expect flags(left_wheel(), limited([60, 60, 75])) == []
  expect flags(left_wheel(), limited([60, 60, 74]))
    == [Flag { member: 2, name: "Cy", steps: [10, 11, 12, 13, 14, 15, 16, 17, 18, 19] }]
  expect flags(left_wheel(), limited([60, 60, 67]))[0].steps.last() == 20
}

test "a pace that's too long is flagged on the straight" {
  expect flags(left_wheel(), limited([59]))[0].steps[..6] == [5, 6, 7, 8, 9, 21]
}

test "a member with no name is flagged by their place" {
  var ranks = limited([none, none, none, none, none, 70])
  ranks.members[5].name = " "
  expect flags(left_wheel(), ranks).map(flag => flag.name) == ["Rank 2, file 3"]
}

test "a swap is offered only with someone who can take the outside" {
  strides = longest(left_wheel(), threes())
  expect strides == [60, 60, 75, 60, 60, 75]
  expect swap_partner(limited([80, 80, 70]), strides, 2) == 1
  expect swap_partner(limited([70, 70, 70, 80, 70]), strides, 2) == 3
  expect swap_partner(limited([80, 80, 55]), strides, 2) is none
}

type NearThePace = Int where 62 <= it <= 84

// The claims don't say that the march stays the same when two members change places.
test "a swap that's offered clears both members, and flags nobody else" (
  limits: [NearThePace; 15],
) {
  var plan = example.memorial_parade()
  for member, limit in limits { plan.ranks.members[member].limit = limit }
  before = Rehearsal(plan)
  flag = before.flags.last() else return
  partner = swap_partner(plan.ranks, before.longest, flag.member) else return
  plan.ranks.members.swap(flag.member, partner)
  expect Rehearsal(plan).flags
    == before.flags.filter(it => it.member != flag.member and it.member != partner)
}

test "a name that's only a space of any kind is no name" {
  var ranks = limited([none, none, 70])
  ranks.members[2].name = each("\u{a0}", "\u{3000}", "\u{200b}")
  expect flags(left_wheel(), ranks).map(flag => flag.name) == ["Rank 1, file 3"]
}
