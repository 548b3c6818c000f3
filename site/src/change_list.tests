import test_tabs { css }
import ./helpers { add_throw, lines, open_game, play_tape }
import ./rules/helpers as rules { hoist_throws }

with test_tabs

const hoist_lines: List<Text> = [
  "3.70 s: Ball 3 changes the bell",
  "3.70 s: The bell changes the fountain",
  "4.18 s: The fountain changes the roll",
  "5.28 s: The roll changes ball 2",
  "7.08 s: The roll changes the pigeon",
]

test "the list follows the newest throw, and taking it back brings back the earlier lines" {
  tab = open_game()
  play_tape(tab, :hoist, hoist_throws)
  expect lines(tab) == hoist_lines

  add_throw(tab, 205, 33, 77)
  expect lines(tab) == ["6.55 s: Ball 4 changes the pigeon", "7.08 s: The pigeon changes the roll"]
  expect tab.texts(css(".departure"))
    == ["First departs from loop 3 at 4.43 s: Ball 4 hits the wall"]

  tab.click("Take back")
  expect lines(tab) == hoist_lines
}

test "a blank tape has no list, and a throw that changes nothing says so" {
  tab = open_game()
  expect not tab.is_visible("What changed")
  add_throw(tab, 30, 12, 65)
  add_throw(tab, 10, 47, 29)
  expect tab.is_visible("What changed")
    and lines(tab) == [
      "0.58 s: Ball 2 changes ball 1",
      "1.17 s: Ball 1 changes the roll",
      "2.27 s: The roll changes the pigeon",
    ]
  expect not tab.is_visible("Ball 2 changes nothing else.")

  tab.click("Take back")
  add_throw(tab, 400, -60, 10)
  expect tab.is_visible("Ball 2 changes nothing else.") and lines(tab) == []
}

test "a change on the last tick is listed" {
  tab = open_game()
  add_throw(tab, 599, 0, 50)
  add_throw(tab, 599, 10, 50)
  expect lines(tab) == ["9.98 s: Ball 2 changes ball 1"]
}
