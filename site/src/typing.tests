// When a typed number is entered, and when it isn't. pressing.tests has what a press then does.
import test_tabs { css }
import ./page { choose_command, enter, example_steps, findings, heading, open_example, steps }

with test_tabs

test "a step that's emptied or given up moves nothing, and one past the end goes to the end" {
  tab = open_example()
  choose_command(tab, 3)

  // This is what each Backspace leaves.
  for text in ["3", ""] { tab.type("On step", text) }
  tab.press("tab")
  expect steps(tab) == example_steps and tab.value("On step") == "35"

  tab.type("On step", "41")
  tab.press("escape")
  expect steps(tab) == example_steps and tab.count(css(".inspector")) == 0
  expect tab.is_disabled("Undo")

  choose_command(tab, 8)
  enter(tab, "On step", "5000")
  expect steps(tab) == example_steps[..8] + [2000]
}

test "a step is read as a whole number, and anything else is said not to be valid" {
  (text, step) = each(("４１", 41), ("41.0", 35), ("41x", 35))
  tab = open_example()
  choose_command(tab, 3)
  tab.type("On step", text)
  tab.press("tab")
  expect steps(tab)[3] == step
  expect tab.has_text(css("body"), "On step: This isn't valid.") == (step == 35)
}

test "Escape leaves a typed limit in its field, and Tab then enters it" {
  tab = open_example("Ranks")
  tab.type("Stride limit for Arthur Bell", "60")
  tab.press("escape")
  expect tab.value("Stride limit for Arthur Bell") == "60"
  expect heading(tab) == "2 things to put right"
  tab.press("tab")
  expect heading(tab) == "3 things to put right"
  expect findings(tab)[0]
    == "Arthur Bell strides up to 64 cm on steps 5–35, 49 and 59–69, against a limit of 60 cm."
}

test "a typed step is dropped when another tab changes the parade" {
  (first, second) = (open_example(), open_example())
  choose_command(first, 3)
  first.type("On step", "41")
  second.click("Peg the route")
  choose_command(first, 3)
  expect first.value("On step") == "35" and steps(first) == example_steps
}
