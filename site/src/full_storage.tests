// Two tabs play while storage fills and is freed, and are compared with a plain model.
import random
import test_tabs { BrowserTab, css }
import ./helpers { add_throw, award, failure_words, open_game, tab_of, throws }
import ./rules/helpers as rules { tape_of }
import ./rules/progress { read_whole }
import ./rules/puzzles { Puzzle }
import ./rules/recording { record }
import ./rules/tape { Throw }

with test_tabs

const played: List<Puzzle> = [:pillar, :gate]
const unsolved = 99

// A courtyard as it's saved, or as a tab shows it.
data Yard { throws: List<Throw> = [], best: Int = unsolved }

data Model { saved: List<Yard>, shown: List<List<Yard>>, is_full: Bool = false }

fn Model.change(edit self, who: Int, at: Int, made: [Throw], is_added: Bool) {
  edit yard = @shown[who][at]
  yard.throws = made
  if is_added and record(played[at].courtyard(), tape_of(made)).fed_at() is not none {
    yard.best = min(yard.best, made.size)
  }

  if @is_full { return }
  for index, now in copy @shown[who] {
    edit other = @shown[1 - who][index]
    if now.throws != @saved[index].throws { other.throws = now.throws }
    other.best = min(other.best, now.best)
    @saved[index] = now
  }
}

fn expect_like(model: Model, tabs: [BrowserTab], places: [Int]) {
  stored = read_whole(tabs[0].stored(:local, "progress") else `{}`) else panic("it's damaged")
  for at, puzzle in played {
    expect Yard { throws: stored.tape(puzzle).throws, best: stored.best(puzzle) else unsolved }
      == model.saved[at]
  }

  for who, tab in tabs {
    yard = model.shown[who][places[who]]
    puzzle = played[places[who]]
    expect throws(tab) == yard.throws.map(throw => throw.summary())
    expect award(tab, puzzle)
      == if yard.best == unsolved {
        "none"
      } else if yard.best <= puzzle.par() {
        "solved in par"
      } else {
        "solved"
      }
  }
}

// Makes a change that suits the tape, and gives the tape that it should leave.
fn change_tape(tab: BrowserTab, puzzle: Puzzle, made: [Throw], choice: Int) -> List<Throw> {
  if made.size > 0 and choice == 0 {
    tab.click("Erase the tape")
    tab.click("Erase")
    return []
  }

  if made.size > 3 or (made.size > 0 and choice == 1) {
    tab.click("Take back")
    return made[..made.size - 1]
  }

  helpful = puzzle.solution().first_where(throw => choice > 2 and not made.has(throw))
  throw = helpful else Throw(590 + made.size, choice, 10)
  add_throw(tab, throw.tick, throw.angle, throw.strength)
  made + [throw]
}

test "whenever storage fills or is freed, each change in two tabs is saved or gets the notice" {
  set_time_limit(120s)
  var rng = random.new(each(1, 2, 3, 4))
  tabs = [open_game(), open_game()]
  blank = List.filled(played.size, Yard {})
  var model = Model { saved: blank, shown: [blank, blank] }
  var places = [0, 0]
  for _ in 0..24 {
    if rng.chance(0.4) {
      model.is_full = not model.is_full
      tabs[0].set_storage_full(model.is_full)
    }

    (who, at) = (rng.below(2), rng.below(2))
    tab = tabs[who]
    if tab.is_visible(failure_words) and rng.chance(0.7) { tab.click("Dismiss") }
    if places[who] != at {
      places[who] = at
      tab.click(css(tab_of(played[at])))
      if tab.is_visible(failure_words) and rng.chance(0.7) { tab.click("Dismiss") }
    }

    before = copy model.shown[who][at].throws
    made = change_tape(tab, played[at], before, rng.below(6))
    model.change(who, at, made, made.size > before.size)
    expect_like(model, tabs, places)
    if model.shown[who] != model.saved { expect tab.is_visible(failure_words) }
    if not model.is_full { expect not tab.is_visible(failure_words) }
  }
}
