import test_tabs { css, wait }
import ./helpers { color_at, open_game }

with test_tabs

test "the page fits a phone" {
  tab = open_game()
  tab.resize(360, 740)
  expect not tab.overflows_horizontally(css("html"))
}

test "choosing a courtyard shows its goal and its picture" {
  tab = open_game()
  expect color_at(tab, 690, 440) == "clear"
  tab.click("Gate")
  expect tab.has_text(css(".goal"), "A ball in the basket holds the gate open.")
  expect color_at(tab, 690, 440) == "#3f7480"
}

test "the roll is painted where it is at each moment, loop after loop" {
  tab = open_game()
  tab.click("Hoist")
  wait(4.8s)
  expect color_at(tab, 380, 419) == "#e5a04c"
  wait(4.4s)
  expect color_at(tab, 380, 99) == "#e5a04c"
  expect color_at(tab, 380, 419) == "clear"
  wait(5.8s)
  expect color_at(tab, 380, 419) == "#e5a04c"
}
