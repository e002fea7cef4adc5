// How the page writes its figures.
import ../rules/ranks { Ranks }
import ../rules/strides { Run }

// Adding zero turns -0 into 0.
pub fn meters(centimeters: F64) -> Text {
  "{((centimeters / 10.0).round() / 10.0 + 0.0).to_fixed(1)} m"
}

pub fn clock(seconds: Int) -> Text { "{seconds / 60}:{(seconds % 60).zero_pad(2)}" }

pub fn steps(runs: [Run]) -> Text {
  noun = if runs is [only] and only.first == only.last { "step" } else { "steps" }
  "{noun} {listed(runs.map(span), ", ")}"
}

fn span(run: Run) -> Text {
  if run.first == run.last { "{run.first}" } else { "{run.first}–{run.last}" }
}

fn listed(items: [Text], between: Str) -> Text {
  last = items.last() else return ""
  if items.size == 1 { last } else { "{items[..items.size - 1].join(between)} and {last}" }
}

// A place has a comma of its own, so commas wouldn't keep the marchers apart.
fn separator(ranks: Ranks, members: [Size]) -> Str {
  if members.any(member => ranks.goes_by_place(member)) { "; " } else { ", " }
}

pub fn all_of(ranks: Ranks, members: [Size]) -> Text {
  members.map(member => ranks.name_of(member)).join(separator(ranks, members))
}

// A long list of names is cut short.
pub fn some_of(ranks: Ranks, members: [Size]) -> Text {
  if members.size > 4 {
    return "{all_of(ranks, members[..3])} and {members.size - 3} others"
  }

  listed(members.map(member => ranks.name_of(member)), separator(ranks, members))
}

expect steps([Run { first: 4, last: 4 }]) == "step 4"
expect steps([Run { first: 4, last: 4 }, Run { first: 7, last: 9 }]) == "steps 4 and 7–9"
expect [-4.0, 1234.0, -250.0].map(meters) == ["0.0 m", "12.3 m", "-2.5 m"]
expect [0, 65].map(clock) == ["0:00", "1:05"]
