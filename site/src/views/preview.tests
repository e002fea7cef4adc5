import test_tabs { css, open_tab }
import ../page { attributes, one_wheel, open_plan }

with test_tabs

test "the first visit shows the example, formed up" {
  tab = open_tab("/")
  expect tab.count(css(".marcher")) == 15 and tab.count(css(".landmark")) == 7
}

test "the square shows where everyone forms up and ends up" {
  tab = open_plan(one_wheel())
  expect attributes(tab, ".marcher", "transform")[2..4]
    == ["translate(500 1600) rotate(90)", "translate(380 1400) rotate(90)"]
  expect attributes(tab, ".finish", "transform")[2..4]
    == ["translate(1300 708) rotate(0)", "translate(1100 828) rotate(0)"]
}

test "the long strides are drawn on the outside of the wheel" {
  [line] = attributes(open_plan(one_wheel()), ".overstride", "d") else panic("only Cy overstrides")
  expect line.starts_with("M 800 1600 L 875 1594 ") and line.ends_with(" L 1299 1135")
}
