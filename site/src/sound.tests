import test_tabs { wait }
import ./helpers { add_throw, open_game }
import ./rules/tape { max_throws }

expect pitches.size == max_throws + 1

test "a winning loop plays through with the sound on" with test_tabs {
  tab = open_game()
  expect tab.attribute("Sound", "aria-pressed") == "false"
  tab.click("Sound")
  add_throw(tab, 30, 12, 65)
  wait(3s)
  expect tab.attribute("Sound", "aria-pressed") == "true" and tab.is_visible("Next courtyard")
}
