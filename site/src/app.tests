import test_tabs { css, open_blank_tab, open_tab, wait }
import ./page { calls, enter, finish_of, heading, one_wheel, open_example, open_plan, open_section }
import ./rules/pegs { pegged }
import ./state/sections { Section }

with test_tabs

test "README.md's first parade goes as it says, from the example to its card" {
  set_time_limit(120s)
  tab = open_example()
  expect tab.count(css(".marcher")) == 15 and heading(tab) == "2 things to put right"
  for name in ["Harold Finch", "Edith Marsh"] {
    expect tab.has_text(css(".findings"), "{name} strides up to 84 cm")
  }

  for button in ["Rehearse", "Drum and voice", "Show Harold Finch"] { tab.click(button) }
  for name in ["Ravi Menon", "Tom Price"] { tab.click("Swap with {name}") }
  expect heading(tab) == "Ready for parade"
  expect finish_of(tab, "Arthur Bell") == "11.2 m east, 8.0 m south"
  expect tab.has_text(css(".finish-report"), "Measure from Corner 1")

  open_section(tab, "Calling card")
  tab.click("Print the card")
  expect tab.texts(css(".spoken"))[0] == "1 By the left, quick… 5 March"
  expect tab.count(css(".caution")) == 0
}

test "every section fits a phone" {
  set_time_limit(120s)
  tab = open_tab("/")
  tab.resize(390, 800)
  for section in Section.all {
    open_section(tab, section.label)
    expect not tab.overflows_horizontally(css("html"))
  }
}

test "the keys step through the march, but not while a name is being typed" {
  tab = open_plan(one_wheel())
  for key in [".", ".", ".", ","] { tab.press(key) }
  expect tab.texts(css(".position b")) == ["Step 2"]
  open_section(tab, "Ranks")
  tab.click("Halt, step 25, left foot")
  for key in ["p", ".", "delete"] { tab.press_in("Name, Rank 1, file 1", key) }
  expect tab.texts(css(".position b")) == ["Step 25"] and tab.is_visible("Rehearse")
  expect calls(tab).size == 3
}

test "taking away the end of the march doesn't strand the preview" {
  tab = open_plan(one_wheel())
  tab.click("Halt, step 25, left foot")
  tab.click("Earlier")
  tab.click("Undo")
  tab.type("Step", "42")
  tab.click("Redo")
  expect tab.texts(css(".position")) == ["Step 40 of 40 · 0:20 / 0:20"]
}

test "each field with a range takes just that range, and gives it when it refuses a number" {
  set_time_limit(120s)
  (section, field, least, most, range) = each(
    ("Square", "Width in meters", 5, 300, "Give a length from 5 to 300 meters."),
    ("Square", "Depth in meters", 5, 300, "Give a length from 5 to 300 meters."),
    ("Ranks", "Stride limit for Cy", 20, 150, "Give a stride from 20 to 150 cm."),
  )
  tab = open_plan(one_wheel(), section)
  for key in ["enter", "tab"] {
    for number in [least, least - 1, -most, most, most + 1] {
      before = (tab.value(field), tab.stored(:local, "parade"))
      tab.type(field, "{number}")
      tab.press(key)
      is_taken = least <= number <= most
      expect tab.has_text(css("body"), range) != is_taken
      expect ((tab.value(field), tab.stored(:local, "parade")) != before) == is_taken
      wait(10s)
    }
  }
}

test "text that isn't a fitting number is answered with its field's range, and changes nothing" {
  set_time_limit(120s)
  (section, field, kept, unfit, range) = each(
    ("Square", "Width in meters", "30", "", "Give a length from 5 to 300 meters."),
    ("Square", "Depth in meters", "20", "40 m", "Give a length from 5 to 300 meters."),
    ("Ranks", "Stride limit for Cy", "70", "70.5", "Give a stride from 20 to 150 cm."),
  )
  tab = open_plan(one_wheel(), section)
  for text in [unfit, "wide", "NaN", "30,000", "1e999"] {
    enter(tab, field, text)
    expect tab.has_text(css("body"), range) and not tab.has_text(css("body"), "isn't valid")
    expect tab.value(field) == kept and tab.is_disabled("Undo")
    wait(10s)
  }
}

test "a size can be typed in the reader's own digits, and with their decimal mark" {
  (language, text) = each(("fr", "40,5"), ("fr", " 40.5 "), ("ar-EG", "٤٠٫٥"), ("ja", "４０.５"))
  tab = open_blank_tab()
  tab.set_language(language)
  tab.visit("/")
  open_section(tab, "Square")
  enter(tab, "Width in meters", text)
  expect tab.texts(css(".side-label")).has("40.5 m")
}

test "work goes on when the browser can't save it" {
  tab = open_plan(one_wheel())
  tab.set_storage_full(true)
  tab.click("Add Eyes left")
  tab.click("Add Eyes front")
  expect calls(tab).size == 5
}

test "nothing that's pressed at random breaks the page" {
  set_time_limit(180s)
  tab = open_plan(one_wheel())
  tab.set_frame_rate(4)
  open_section(tab, each("Rehearsal", "Square", "Ranks"))
  tab.run_random_steps(40)
}

test "nothing that's pressed at random breaks the page while the route is pegged" {
  set_time_limit(180s)
  tab = open_plan(pegged(one_wheel()))
  tab.set_frame_rate(4)
  open_section(tab, "Square")
  tab.run_random_steps(40)
}
