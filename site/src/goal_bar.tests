import test_tabs { becomes_true, css, role, wait }
import ./helpers { add_throw, award, counter, dials, open_game, play_tape, saved_progress, throws }
import ./rules/tape { Throw }

with test_tabs

test "the good news comes when the pigeon is seen to eat, and goes if a newcomer spoils it" {
  tab = open_game()
  add_throw(tab, 30, 12, 65)
  wait(1s)
  expect not tab.is_visible("Next courtyard")
  wait(2s)
  expect tab.texts(css(".goal")) == ["Fed at 2.27 s, with 1 throw. That's par."]
  add_throw(tab, 0, 55, 35)
  tab.type("Moment", "599")
  expect not tab.is_visible("Next courtyard")

  tab.click("Take back")
  add_throw(tab, 599, 45, 10)
  tab.type("Moment", "200")
  expect tab.texts(css(".goal")) == ["Fed at 2.27 s, with 2 throws. It can be done in 1."]
  tab.click("Next courtyard")
  expect tab.is_visible("Par 2") and throws(tab).is_empty()
}

test "the good news comes even if the pigeon is fed on the last tick" {
  tab = open_game()
  tab.click("Fountain")
  add_throw(tab, 200, 71, 33)
  add_throw(tab, 293, 39, 84)
  wait(12s)
  expect tab.texts(css(".goal")) == ["Fed at 9.98 s, with 2 throws. That's par."]
}

test "the tape plays to its very end and starts again, wherever the frames fall" {
  set_time_limit(120s)
  tab = open_game()
  tab.set_reduced_motion(each(false, true))
  tab.click("Fountain")
  add_throw(tab, 200, 71, 33)
  add_throw(tab, 293, 39, 84)
  for (rate, start) in [(4, 580), (7, 590), (20, 594), (24, 593), (30, 596), (30, 597), (60, 598)] {
    tab.set_frame_rate(rate)
    tab.reload()
    tab.type("Moment", "{start}")
    expect not tab.is_visible("Next courtyard")
    tab.click("Play")
    expect becomes_true(3s, () => counter(tab).starts_with("0."))
    expect tab.is_visible("Next courtyard")
  }
}

test "a courtyard that took more than par gets a tick and not a star" {
  tab = open_game()
  add_throw(tab, 599, 45, 10)
  add_throw(tab, 30, 12, 65)
  expect tab.count(role(:img, "solved")) == 1 and tab.count(role(:img, "solved in par")) == 0
}

test "a trick shot is under par, and stays the best score when the courtyard is solved in par" {
  tab = open_game()
  play_tape(tab, :gate, [Throw(30, 10, 58)])
  wait(4s)
  expect tab.texts(css(".goal"))
    == ["Fed at 2.57 s, with 1 throw. What a trick shot! That's under par."]
  expect award(tab, :gate) == "solved in par" and saved_progress(tab).best(:gate) == 1

  tab.click("Erase the tape")
  tab.click("Erase")
  play_tape(tab, :gate, [Throw(30, 45, 31), Throw(150, 12, 62)])
  wait(5s)
  expect tab.texts(css(".goal")) == ["Fed at 4.00 s, with 2 throws. That's par."]
  expect saved_progress(tab).best(:gate) == 1
}

test "a hint says how many throws are in the way, and then sets the dials" {
  tab = open_game()
  tab.click("Add throw")
  tab.click("Hint")
  expect tab.is_visible("Take back 1 throw, and then ask again.") and throws(tab).size == 1
  tab.click("Take back")
  tab.click("Hint")
  expect dials(tab) == ["0.50 s", "12°", "65%"]
}

test "the hints lead through the whole game" {
  set_time_limit(120s)
  tab = open_game()
  for index, par in [1, 2, 2, 2, 2, 3] {
    if index > 0 { tab.click("Next courtyard") }
    for _ in 0..par {
      tab.click("Hint")
      tab.click("Add throw")
    }

    tab.type("Moment", "599")
    expect tab.count(role(:img, "solved in par")) == index + 1
  }

  expect tab.is_visible("Every courtyard is solved. Coo!")
}
