import test_tabs { BrowserTab, css, open_tab }
import ../page { attributes, enter, one_wheel, open_plan, open_section, small_plan }

with test_tabs

fn names(tab: BrowserTab) -> List<Text> {
  List.filled_by(tab.count(css(".member")), index => tab.value(css("#name-{index}")))
}

fn flagged(tab: BrowserTab) -> List<Text> { tab.texts(css(".too-long b")) }

test "each place shows the longest stride that it needs, at any pace and spacing" {
  tab = open_plan(one_wheel(), "Ranks")
  expect tab.texts(css(".needed"))[..3] == ["needs 60 cm", "needs 60 cm", "needs 75 cm"]
  tab.type("Stride", "50")
  tab.type("Between files", "200")
  expect tab.texts(css(".needed"))[..3] == ["needs 50 cm", "needs 50 cm", "needs 70 cm"]
  expect tab.count(css(".member.over")) == 0
}

test "a limit can be stated, changed and withdrawn, and a silly one is turned down" {
  tab = open_plan(one_wheel(), "Ranks")
  enter(tab, "Stride limit for Flo", "74")
  expect flagged(tab) == ["Cy", "Flo"] and tab.count(css(".member.over")) == 2
  enter(tab, "Stride limit for Cy", "")
  enter(tab, "Stride limit for Flo", "740")
  expect flagged(tab) == ["Flo"]
}

test "a limit that's out of range is refused with the range, and the old one is kept" {
  tab = open_tab("/")
  open_section(tab, "Ranks")
  enter(tab, "Stride limit for Arthur Bell", each("15", "151"))
  expect tab.has_text(css("body"), "Give a stride from 20 to 150 cm")
  expect tab.value("Stride limit for Arthur Bell") == "70" and tab.is_disabled("Undo")
  for limit in ["20", "150"] {
    enter(tab, "Stride limit for Arthur Bell", limit)
    tab.reload()
    open_section(tab, "Ranks")
    expect tab.value("Stride limit for Arthur Bell") == limit
  }
}

test "a member's card is marked only once the limit is under the stride that's needed" {
  tab = open_plan(one_wheel(), "Ranks")
  for (limit, marked) in [("75", 0), ("74", 1)] {
    enter(tab, "Stride limit for Cy", limit)
    expect tab.count(css(".member.over")) == marked
  }
}

test "a name is flagged as it's typed, and is undone in one go" {
  tab = open_plan(one_wheel(), "Ranks")
  tab.type("Name, Rank 1, file 3", "Cyr")
  tab.type("Name, Rank 1, file 3", "Cyril")
  expect flagged(tab) == ["Cyril"]
  tab.click("Undo")
  expect flagged(tab) == ["Cy"]
}

test "two members change places, and take their limits with them" {
  tab = open_plan(one_wheel(), "Ranks")
  tab.click("Swap Cy")
  tab.click("Swap Dee")
  expect names(tab) == ["Ann", "Bob", "Dee", "Cy", "Ed", "Flo"]
  expect tab.value("Stride limit for Cy") == "70" and flagged(tab) == []
}

test "a swap that's half made is dropped when someone is removed" {
  tab = open_plan(one_wheel(), "Ranks")
  tab.click("Swap Flo")
  tab.click("Remove Ann")
  tab.click("Swap Bob")
  expect names(tab) == ["Flo", "Bob", "Cy", "Dee", "Ed"]
  expect tab.is_visible("Now choose who changes places with Bob.")
}

test "a new marcher starts a new rank, and the last one can't be removed" {
  tab = open_plan(one_wheel(), "Ranks")
  tab.click("Add a marcher")
  expect tab.is_visible("7 marchers in 3 ranks") and tab.is_focused("Name, Rank 3, file 1")
  tab.type("Marchers abreast", "4")
  expect tab.is_visible("7 marchers in 2 ranks")
  for name in ["Rank 2, file 3", "Flo", "Ed", "Dee", "Cy", "Bob"] { tab.click("Remove {name}") }
  expect tab.is_disabled("Remove Ann")
}

test "each bar is that member's stride on the preview's step" {
  tab = open_plan(one_wheel(), "Ranks")
  tab.type("Step", "10")
  for (card, percent) in [(1, 30), (3, 50), (6, 40)] {
    style = tab.attribute(css(".member:nth-child({card}) .stride"), "style") else ""
    expect style.contains(" {percent}%")
  }

  // Cy's bar has passed the mark at 70 cm.
  expect (tab.attribute(css(".member:nth-child(3) .limit"), "style") else "").contains(" 46%")
}

test "the distance, the short step and the cadence each change the march" {
  tab = open_plan(small_plan([(5, :step_off), (9, :step_short), (13, :halt)]), "Ranks")
  tab.type("Between ranks", "200")
  tab.type("Short step", "80")
  tab.type("Steps a minute", "60")
  open_section(tab, "Rehearsal")

  // That's five strides of 60 cm and five of 48, from 2 m behind the start.
  expect attributes(tab, ".finish", "transform")[4] == "translate(840 1500) rotate(0)"
  expect tab.texts(css(".position")) == ["Step 0 of 30 · 0:00 / 0:30"]
}
