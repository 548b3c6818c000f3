// The page as a whole.
import test_tabs { css, wait }
import ./helpers { award, dials, lines, open_game }

with test_tabs

test "README.md's example runs as shown" {
  tab = open_game()
  tab.click("Gate")
  expect dials(tab) == ["0.50 s", "35°", "40%"]
  tab.click("Hint")
  expect dials(tab) == ["0.50 s", "45°", "31%"]
  tab.click("Add throw")
  expect tab.texts(css(".departure"))
    == ["First departs from loop 0 at 1.53 s: Ball 1 lands in the basket"]
  expect lines(tab) == ["1.53 s: Ball 1 changes the basket", "1.55 s: The basket changes the gate"]

  tab.click("Hint")
  expect dials(tab) == ["2.50 s", "12°", "62%"]
  tab.click("Add throw")
  expect tab.texts(css(".departure"))
    == ["First departs from loop 1 at 3.20 s: Ball 2 hits the roll"]
  wait(5s)
  expect tab.texts(css(".goal")) == ["Fed at 4.00 s, with 2 throws. That's par."]
  expect award(tab, :gate) == "solved in par"
}

test "the page survives being used at random" {
  set_time_limit(120s)
  open_game().run_random_steps(30)
}
