import test_tabs
import ./helpers { add_throw, dials, full_tape, open_game, play_tape, store_tape, throws }
import ./rules/helpers as rules { hoist_throws }
import ./rules/tape { Throw }

with test_tabs

test "the buttons turn a dial one step, and stop at its ends" {
  tab = open_game()
  tab.type("Strength", "100")
  for button in ["Moment up", "Angle down", "Strength up"] { tab.click(button) }
  expect dials(tab) == ["0.52 s", "34°", "100%"]
}

test "taking a throw back puts it on the dials again" {
  tab = open_game()
  expect tab.is_disabled("Take back")
  add_throw(tab, 77, -12, 63)
  tab.type("Angle", "50")
  expect dials(tab) == ["2.28 s", "50°", "63%"]
  tab.click("Take back")
  expect dials(tab) == ["1.28 s", "-12°", "63%"]
  expect tab.is_disabled("Take back")
}

test "a double click adds one throw" {
  tab = open_game()
  tab.double_click("Add throw")
  tab.click("Take back")
  expect tab.is_disabled("Take back")
}

test "a double click takes back one throw, and two presses of Z take back two" {
  tab = open_game()
  play_tape(tab, :hoist, hoist_throws[..2] + [Throw(200, 54, 65)])
  tab.double_click("Take back")
  expect throws(tab) == ["0.50 s · 45° · 19%", "3.00 s · 24° · 43%"]
  expect dials(tab) == ["3.33 s", "54°", "65%"]
  tab.press("z")
  tab.press("z")
  expect throws(tab).is_empty() and dials(tab) == ["0.50 s", "45°", "19%"]
}

test "a double click on a full tape's Take back leaves the dials at the newest throw" {
  tab = open_game()
  store_tape(tab, full_tape)
  tab.resize(1280, 800)
  tab.double_click("Take back")
  expect throws(tab).size == 7 and dials(tab) == ["6.17 s", "55°", "35%"]
}

test "a full tape takes no more throws until one is taken back" {
  tab = open_game()
  for _ in 0..8 { tab.click("Add throw") }
  expect tab.is_visible("The tape is full") and tab.is_disabled("Add throw")
  tab.click("Take back")
  expect tab.is_enabled("Add throw")
}
