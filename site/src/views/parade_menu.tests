import json
import test_tabs { BrowserTab, css, open_tab, role }
import ../page { calls, one_wheel, open_plan }
import ../rules/samples { pegged_corner }

with test_tabs

fn pick(tab: BrowserTab, choice: Str) {
  tab.click(role(:button, "Parade"))
  tab.click(choice)
}

fn open_file(tab: BrowserTab, text: Str) {
  tab.add_file("parade.json", "application/json", text.bytes)
  tab.click(role(:button, "Parade"))
  tab.type(css("input[type=file]"), "parade.json")
}

test "starting over asks first, and can be undone" {
  tab = open_plan(one_wheel())
  tab.click("Halt, step 25, left foot")
  pick(tab, "Start a blank parade")
  tab.click("Cancel")
  expect calls(tab).size == 3
  pick(tab, "Start a blank parade")
  tab.click("Replace")
  expect calls(tab) == [] and tab.count(css(".marcher")) == 9
  tab.click("Undo")
  expect calls(tab).size == 3
}

test "clearing the commands keeps the ranks" {
  tab = open_plan(one_wheel())
  pick(tab, "Clear the commands")
  tab.click("Replace")
  expect calls(tab) == [] and tab.count(css(".marcher")) == 6
}

test "a parade that's saved to a file opens in another browser" {
  tab = open_plan(one_wheel())
  pick(tab, "Save to a file")
  [file] = tab.downloads() else panic("there should be one download")
  expect file.name == "Trial.json"

  other = open_tab("/", browser: "phone")
  open_file(other, file.text())
  other.click("Replace")
  expect calls(other) == calls(tab) and other.texts(css(".too-long b")) == ["Cy"]
}

test "a file keeps its pegs and counts, and the example opens unpegged" {
  tab = open_plan(pegged_corner())
  pick(tab, "Save to a file")
  other = open_tab("/", browser: "phone")
  open_file(other, tab.downloads()[0].text())
  other.click("Replace")
  expect other.is_checked("Peg the route")
  expect other.stored(:local, "parade") == tab.stored(:local, "parade")

  pick(tab, "Clear the commands")
  tab.click("Replace")
  expect calls(tab) == [] and tab.is_checked("Peg the route")
  pick(tab, "Load the example")
  tab.click("Replace")
  expect not tab.is_checked("Peg the route")
}

fn on_the_wrong_foot() -> Text { json.encode(one_wheel()).replace(`"step":25`, `"step":26`) }

test "a file that's damaged, or has a command on the wrong foot, is turned down" {
  tab = open_tab("/")
  open_file(tab, each("", on_the_wrong_foot()))
  expect tab.is_visible("That file isn't a parade that this page can read.")
  expect calls(tab).size == 9
}

test "saved work that can't be read is reported" {
  tab = open_tab("/")
  tab.store(:local, "parade", on_the_wrong_foot())
  tab.reload()
  expect tab.is_visible("The parade that was saved here couldn't be read, so this is the example.")
}

test "clearing the commands keeps a marcher that another tab added meanwhile" {
  first = open_plan(one_wheel())
  second = open_tab("/")
  pick(first, "Clear the commands")
  second.click(role(:tab, "Ranks"))
  second.click("Add a marcher")
  first.click("Replace")
  expect calls(second) == [] and second.count(css(".member")) == 7
}

test "a question that's answered late does what it would if it were asked then" {
  set_time_limit(120s)
  choice = each("Start a blank parade", "Load the example", "Clear the commands")
  tab = open_plan(one_wheel())
  pick(tab, choice)
  newer = json.encode(example.memorial_parade()).replace("Market Square", "The Green")
  tab.store(:local, "parade", newer)
  tab.click("Replace")
  answered_late = tab.stored(:local, "parade")
  tab.click("Undo")
  expect tab.stored(:local, "parade") == newer

  pick(tab, choice)
  tab.click("Replace")
  expect tab.stored(:local, "parade") == answered_late
}
