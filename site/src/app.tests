import test_tabs
import ./helpers { open_game }

with test_tabs

test "the page survives being used at random" {
  set_time_limit(120s)
  open_game().run_random_steps(30)
}
