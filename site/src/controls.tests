import test_tabs
import ./helpers { add_throw, dials, open_game }

with test_tabs

test "the buttons turn a dial one step, and stop at its ends" {
  tab = open_game()
  tab.type("Strength", "100")
  for button in ["Moment up", "Angle down", "Strength up"] { tab.click(button) }
  expect dials(tab) == ["0.52 s", "34°", "100%"]
}

test "taking a throw back puts it on the dials again" {
  tab = open_game()
  expect tab.is_disabled("Take back")
  add_throw(tab, 77, -12, 63)
  tab.type("Angle", "50")
  expect dials(tab) == ["2.28 s", "50°", "63%"]
  tab.click("Take back")
  expect dials(tab) == ["1.28 s", "-12°", "63%"]
  expect tab.is_disabled("Take back")
}

test "a full tape takes no more throws until one is taken back" {
  tab = open_game()
  for _ in 0..8 { tab.click("Add throw") }
  expect tab.is_visible("The tape is full") and tab.is_disabled("Add throw")
  tab.click("Take back")
  expect tab.is_enabled("Add throw")
}
