// How the page writes its figures.
import ../rules/ranks { Ranks }
import ../rules/strides { Run }

// Adding zero turns -0 into 0.
fn rounded_meters(centimeters: F64) -> F64 { (centimeters / 10.0).round() / 10.0 + 0.0 }

pub fn meters(centimeters: F64) -> Text { "{rounded_meters(centimeters).to_fixed(1)} m" }

pub fn east_or_west(east: F64) -> Text { one_way(east, "east", "west") }
pub fn south_or_north(south: F64) -> Text { one_way(south, "south", "north") }

fn one_way(centimeters: F64, forward: Str, back: Str) -> Text {
  "{meters(centimeters.abs())} {if rounded_meters(centimeters) < 0.0 { back } else { forward }}"
}

pub fn clock(seconds: Int) -> Text { "{seconds / 60}:{(seconds % 60).zero_pad(2)}" }

pub fn steps(runs: [Run]) -> Text {
  noun = if runs is [only] and only.first == only.last { "step" } else { "steps" }
  "{noun} {listed(runs.map(span), ", ")}"
}

fn span(run: Run) -> Text {
  if run.first == run.last { "{run.first}" } else { "{run.first}–{run.last}" }
}

fn listed(items: [Text], between: Str) -> Text {
  last = items.last() else return ""
  if items.size == 1 { last } else { "{items[..items.size - 1].join(between)} and {last}" }
}

// A place has a comma of its own, so commas wouldn't keep the marchers apart.
fn separator(ranks: Ranks, members: [Size]) -> Str {
  if members.any(member => ranks.goes_by_place(member)) { "; " } else { ", " }
}

pub fn all_of(ranks: Ranks, members: [Size]) -> Text {
  members.map(member => ranks.name_of(member)).join(separator(ranks, members))
}

// A long list of names is cut short.
pub fn some_of(ranks: Ranks, members: [Size]) -> Text {
  if members.size > 4 {
    return "{all_of(ranks, members[..3])} and {members.size - 3} others"
  }

  listed(members.map(member => ranks.name_of(member)), separator(ranks, members))
}

expect steps([Run { first: 4, last: 4 }]) == "step 4"
expect steps([Run { first: 4, last: 4 }, Run { first: 7, last: 9 }]) == "steps 4 and 7–9"
expect [-4.0, 1234.0, -250.0].map(meters) == ["0.0 m", "12.3 m", "-2.5 m"]
expect [1124.0, -4.9, -5.0].map(east_or_west) == ["11.2 m east", "0.0 m east", "0.1 m west"]
expect [0.0, -4.9, -120.0].map(south_or_north) == ["0.0 m south", "0.0 m south", "1.2 m north"]
expect [0, 65].map(clock) == ["0:00", "1:05"]
