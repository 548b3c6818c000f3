import test_tabs { css }
import ./helpers { counter, dials, full_tape, open_game, ruler, store_tape, throws }

with test_tabs

test "a throw can be aimed, added and taken back from the keyboard" {
  tab = open_game()
  for key in ["w", "w", "s", "a", "a", "a", "d", "e", "e", "e", "e", "q", "t"] { tab.press(key) }
  expect throws(tab) == ["0.55 s · 36° · 38%"]
  tab.press("p")
  expect tab.is_visible("Play")
  tab.press("r")
  expect tab.is_visible("Pause")
  tab.press("z")
  expect throws(tab).is_empty()
}

test "a held key goes on nudging, but adds only one throw" {
  tab = open_game()
  for key in ["w", "t"] {
    tab.key_down(key)
    tab.key_repeat(key)
    tab.key_up(key)
  }

  expect throws(tab) == ["0.50 s · 37° · 40%"]
}

test "the keys do nothing while the help is open" {
  tab = open_game()
  tab.click("How to play")
  expect tab.is_visible("Aim higher")
  tab.press("w")
  tab.click("Close")
  expect dials(tab)[1] == "35°"
}

test "a full tape can be stepped through from the keyboard" {
  tab = open_game()
  store_tape(tab, full_tape)
  tab.press_in(css(".departure button"), "enter")
  tab.press("f")
  expect counter(tab) == "6.85 s"
}

test "on any tape, the keyboard goes a tick at a time from end to end, and moves no throw" {
  made = full_tape[..each(0, 7, 8)]
  tab = open_game()
  store_tape(tab, made)
  before = dials(tab)
  for (share, keys, shown) in [
    (0.0, "bf", ["0.00 s", "0.02 s"]),
    (0.5, "ffb", ["5.02 s", "5.03 s", "5.02 s"]),
    (0.997, "ffb", ["9.98 s", "9.98 s", "9.97 s"]),
  ] {
    tab.point_at(ruler, max(tab.bounding_box(ruler).width * share, 0.4), 8)
    tab.pointer_down()
    tab.pointer_up()
    for index, time in shown {
      tab.press(keys[index..index + 1])
      expect counter(tab) == time
    }
  }

  tab.key_down("b")
  tab.key_repeat("b")
  tab.key_up("b")
  expect counter(tab) == "9.93 s"
  expect dials(tab) == before and throws(tab) == made.map(throw => throw.summary())
}

test "the keys change no throw of a full tape" {
  tab = open_game()
  store_tape(tab, full_tape)
  for key in ["w", "d", "e", "t"] { tab.press(key) }
  expect throws(tab) == full_tape.map(throw => throw.summary())
}
