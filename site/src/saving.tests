// Saving: first a sound save, then a damaged one, and then storage that's full.
import random
import test_tabs { BrowserTab, css, wait }
import ./helpers {
  add_throw, award, failure_words, full_tape, gate_is_damaged, messages, open_game, play_tape,
  saved_progress, store_tape, tab_of, throws,
}
import ./rules/drawn_saves { Kept, drawn_save }
import ./rules/helpers as rules { tape_of }
import ./rules/puzzles { Puzzle }
import ./rules/recording { record }
import ./rules/tape { Throw }

with test_tabs

fn throws_in(tab: BrowserTab, puzzle: Puzzle) -> List<Text> {
  tab.click(css(tab_of(puzzle)))
  throws(tab)
}

fn expect_tape(tab: BrowserTab, puzzle: Puzzle, made: [Throw]) {
  expect (puzzle, throws_in(tab, puzzle)) == (puzzle, made.map(throw => throw.summary()))
}

// A sound save.

test "each courtyard keeps its own tape, even after a reload" {
  tab = open_game()
  add_throw(tab, 61, 12, 65)
  tab.click("Gate")
  expect throws(tab).is_empty()
  add_throw(tab, 0, -3, 20)
  tab.reload()
  expect throws(tab) == ["0.00 s · -3° · 20%"]
  tab.click(css("[role=tab]", showing: "Pillar"))
  expect throws(tab) == ["1.02 s · 12° · 65%"]
}

test "two tabs add to one tape, and neither loses the other's throw" {
  (first, second) = (open_game(), open_game())
  first.type("Angle", "1")
  add_throw(second, 60, 2, 20)
  first.click("Add throw")
  expect throws(first) == ["1.00 s · 2° · 20%", "0.50 s · 1° · 40%"]
  expect throws(second) == throws(first)
}

test "a first visit and a sound save get no message" {
  expect messages(open_game()).is_empty()
  tab = open_game()
  store_tape(tab, [Throw(30, 12, 65)])
  expect messages(tab).is_empty()
}

// A damaged save.

const about_gate = "Some saved progress couldn't be read: Gate."

test "a damaged tape starts blank, and the other tapes and every star are kept" {
  tab = open_game(stored: gate_is_damaged)
  expect throws(tab) == ["0.50 s · 12° · 65%"] and award(tab, :pillar) == "solved in par"
  expect throws_in(tab, :gate).is_empty() and award(tab, :gate) == "solved in par"
  expect tab.stored(:local, "progress") == gate_is_damaged

  tab.click("Bell")
  add_throw(tab, 30, 24, 37)
  expect tab.stored(:local, "progress.unread") == gate_is_damaged
  tab.reload()
  expect throws_in(tab, :pillar) == ["0.50 s · 12° · 65%"]
  expect throws_in(tab, :bell) == ["0.50 s · 24° · 37%"]
  expect award(tab, :pillar) == "solved in par" and award(tab, :gate) == "solved in par"
}

test "a saved throw is read only if it's possible" {
  tab = open_game()
  text = `{"tapes":{"pillar":{"throws":[{"tick":599,"angle":0,"strength":50}]}}}`
  tab.store(:local, "progress", text)
  expect throws(tab) == ["9.98 s · 0° · 50%"]
  tab.store(:local, "progress", text.replace("599", "600"))
  tab.reload()
  expect throws(tab).is_empty()
}

test "a saved tape of nine throws isn't read" {
  tab = open_game()
  store_tape(tab, full_tape)
  text = tab.stored(:local, "progress") else panic("nothing was saved")
  tab.store(:local, "progress", text.replace("[", `[{"tick":0,"angle":0,"strength":50},`))
  tab.reload()
  expect tab.is_visible("Loop 0")
}

test "a best score of -3 earns no award" {
  expect award(open_game(stored: `{"tapes":{},"fewest_throws":{"pillar":-3}}`), :pillar) == "none"
}

fn expect_shown(tab: BrowserTab, kept: [Kept]) {
  for puzzle in Puzzle.all {
    here = kept[Int(puzzle)]
    earned = match here.best {
      none => "none"
      some(best) => if best <= puzzle.par() { "solved in par" } else { "solved" }
    }

    expect (puzzle, throws_in(tab, puzzle)) == (puzzle, here.throws.map(throw => throw.summary()))
    expect (puzzle, award(tab, puzzle)) == (puzzle, earned)
  }
}

type Change = add | take_back | erase

test "whatever is damaged, the rest is kept on opening and by the next save" {
  set_time_limit(120s)
  (seed, change) = each((32, Change.add), (1, Change.take_back), (2, Change.erase))
  save = drawn_save(seed)
  tab = open_game(stored: save.text)
  expect_shown(tab, save.kept)
  expect tab.stored_keys(:local) == ["progress"] and tab.stored(:local, "progress") == save.text

  // A throw is added only to a blank tape, and misses, so that it can't change a score.
  var kept = copy save.kept
  at = kept.find_where(here => if change == :add {
    here.throws.is_empty()
  } else {
    not here.throws.is_empty()
  }) else panic("no tape suits the change")

  tab.click(css(tab_of(Puzzle.all[at])))
  match change {
    :add => {
      add_throw(tab, 599, 45, 10)
      kept[at].throws.push(Throw(599, 45, 10))
    }
    :take_back => {
      tab.click("Take back")
      _ = kept[at].throws.pop()
    }
    :erase => {
      tab.click("Erase the tape")
      tab.click("Erase")
      kept[at].throws.clear()
    }
  }

  tab.reload()
  expect_shown(tab, kept)
  expect tab.stored(:local, "progress.unread")
    == if kept.any(here => here.is_damaged) { some(save.text) } else { none }
}

test "a key that changes nothing leaves a damaged save as it is" {
  tab = open_game(stored: gate_is_damaged)
  tab.click(css(tab_of(:gate)))
  tab.press("z")
  expect tab.stored_keys(:local) == ["progress"]
    and tab.stored(:local, "progress") == gate_is_damaged
}

test "taking back the only throw that could be read is saved too" {
  text = `{"tapes":{"pillar":{"throws":[{"tick":30,"angle":12,"strength":65}]},"gate":7}}`
  tab = open_game(stored: text)
  tab.click("Take back")
  tab.reload()
  expect throws(tab).is_empty() and tab.stored(:local, "progress.unread") == text
}

test "a save keeps the sound parts of a text that another tab has just damaged" {
  tab = open_game(stored: `{"tapes":{}}`)
  tab.click("Bell")
  tab.store(:local, "progress", gate_is_damaged, is_heard: each(true, false))
  add_throw(tab, 30, 24, 37)
  expect throws(tab).size == 1 and throws_in(tab, :pillar) == ["0.50 s · 12° · 65%"]
  expect tab.stored(:local, "progress.unread") == gate_is_damaged
}

test "a change is saved even if it leads back to what this tab had before the damage" {
  tab = open_game(
    stored: `{"tapes":{"pillar":{"throws":[]}},"fewest_throws":{"pillar":1,"gate":2}}`
  )
  tab.store(:local, "progress", gate_is_damaged)
  tab.click("Take back")
  expect throws(tab).is_empty() and tab.stored(:local, "progress.unread") == gate_is_damaged
}

test "two tabs that opened a damaged save lose neither its sound parts nor each other's throws" {
  (first, second) = (open_game(stored: gate_is_damaged), open_game())
  add_throw(first, 60, 1, 20)
  add_throw(second, 120, 2, 20)
  expect throws(first) == ["0.50 s · 12° · 65%", "1.00 s · 1° · 20%", "2.00 s · 2° · 20%"]
  expect first.stored(:local, "progress.unread") == gate_is_damaged
}

test "a damaged save can be played while nothing can be saved, and is copied once something can" {
  tab = open_game(stored: gate_is_damaged)
  tab.set_storage_full(true)
  for _ in 0..2 { tab.click("Add throw") }
  expect throws(tab).size == 3 and tab.stored(:local, "progress") == gate_is_damaged
  expect messages(tab) == [about_gate]
  tab.set_storage_full(false)
  tab.click("Add throw")
  tab.reload()
  expect throws(tab).size == 4 and tab.stored(:local, "progress.unread") == gate_is_damaged
}

test "the message is there on each visit, until a save replaces the damaged text" {
  tab = open_game(stored: gate_is_damaged)
  expect messages(tab) == [about_gate]
  tab.reload()
  tab.click("Bell")
  wait(20s)
  expect messages(tab) == [about_gate]
  add_throw(tab, 30, 24, 37)
  expect messages(tab).is_empty()
  tab.reload()
  expect messages(tab).is_empty()
}

test "dismissing the message saves nothing, and doesn't hide later damage" {
  tab = open_game(stored: gate_is_damaged)
  tab.click("Dismiss")
  tab.click("Bell")
  expect messages(tab).is_empty() and tab.stored(:local, "progress") == gate_is_damaged
  tab.reload()
  expect messages(tab) == [about_gate]
  tab.click("Dismiss")
  tab.store(:local, "progress", `{"tapes":{"hoist":7}}`)
  expect messages(tab) == ["Some saved progress couldn't be read: Hoist."]
}

test "the message names each damaged courtyard once, in the order of the tabs" {
  throw = `{"tick":30,"angle":12,"strength":65}`
  tab = open_game(
    stored: `{"tapes":{"wall":{"throws":[`
      + List.filled(9, throw).join(",")
      + `]},"pillar":{"throws":[`
      + throw
      + `]}},"fewest_throws":{"wall":0,"pillar":-3,"bell":8}}`
  )
  expect messages(tab) == ["Some saved progress couldn't be read: Pillar, Wall."]
  expect throws(tab) == ["0.50 s · 12° · 65%"] and award(tab, :pillar) == "none"
  expect throws_in(tab, :wall).is_empty() and award(tab, :wall) == "none"
  expect award(tab, :bell) == "solved"
}

// The page reads with the browser's parser, which salvage.tests doesn't.
test "the message names just the damaged courtyards of any save" {
  set_time_limit(120s)
  tab = open_game()
  for seed in 0..60 {
    save = drawn_save(seed)
    tab.store(:local, "progress", save.text)
    names =
      Puzzle.all.filter(puzzle => save.kept[Int(puzzle)].is_damaged).map(puzzle => puzzle.title)
    expect messages(tab)
      == if names.is_empty() {
        []
      } else {
        ["Some saved progress couldn't be read: {names.join(", ")}."]
      }
  }
}

test "a text that isn't a save leaves every courtyard blank, and the page says so" {
  text = each("not a save", "")
  tab = open_game(stored: text)
  expect messages(tab) == ["Your saved progress couldn't be read."]
  expect_shown(tab, List.filled(6, Kept {}))
  tab.click("Add throw")
  expect messages(tab).is_empty() and tab.stored(:local, "progress.unread") == text
}

test "an open tab keeps its tapes if the text stops being a save, and saves them again" {
  tab = open_game()
  store_tape(tab, [Throw(60, 1, 20)])
  tab.store(:local, "progress", "not a save")
  add_throw(tab, 120, 2, 20)
  tab.reload()
  expect_tape(tab, :pillar, [Throw(60, 1, 20), Throw(120, 2, 20)])
}

test "what an open tab goes on from is the last save that had no damage" {
  tab = open_game()
  store_tape(tab, [Throw(60, 1, 20)])
  tab.store(:local, "progress", gate_is_damaged)
  expect throws(tab) == ["0.50 s · 12° · 65%"]
  tab.store(:local, "progress", "not a save")
  expect throws(tab) == ["1.00 s · 1° · 20%"]
  tab.store(:local, "progress", none)
  tab.store(:local, "progress", "not a save")
  expect throws(tab).is_empty()
}

test "each damaged text gets one copy, which replaces no other" {
  tab = open_game()
  for text in ["first", "second", "first", "third", "second"] {
    tab.store(:local, "progress", text)
    tab.press("t")
  }

  copies = ["progress.unread", "progress.unread.2", "progress.unread.3"]
  expect copies.map(name => tab.stored(:local, name) else "") == ["first", "second", "third"]
  expect tab.stored_keys(:local).size == 4 and throws(tab).size == 5
}

// Storage that's full.

test "the game can be played when nothing can be saved" {
  tab = open_game()
  tab.set_storage_full(true)
  tab.click("Gate")
  tab.click("Add throw")
  tab.click("Add throw")
  expect throws(tab).size == 2
}

test "once there's room, a tab saves what was waiting, and keeps another tab's work elsewhere" {
  set_time_limit(120s)
  tabs = [open_game(), open_game()]
  tabs[0].set_storage_full(true)
  add_throw(tabs[0], 60, 1, 20)
  tabs[0].click("Dismiss")
  tabs[0].set_storage_full(false)
  tabs[1].click("Bell")
  add_throw(tabs[1], 30, 24, 37)
  tabs[0].click("Gate")
  add_throw(tabs[0], 30, 45, 31)
  add_throw(tabs[0], 150, 12, 62)
  for _ in 0..2 {
    for tab in tabs {
      expect not tab.is_visible(failure_words)
      expect_tape(tab, :pillar, [Throw(60, 1, 20)])
      expect_tape(tab, :bell, [Throw(30, 24, 37)])
      expect_tape(tab, :gate, [Throw(30, 45, 31), Throw(150, 12, 62)])
      expect award(tab, :gate) == "solved in par"
      tab.reload()
    }
  }
}

test "a tape that another tab has saved wins over one that was waiting" {
  set_time_limit(120s)
  tabs = [open_game(), open_game()]
  tabs[0].set_storage_full(true)
  add_throw(tabs[0], 60, 1, 20)
  tabs[0].set_storage_full(false)
  add_throw(tabs[1], 30, 12, 65)
  add_throw(tabs[0], 590, 0, 10)
  for _ in 0..2 {
    for tab in tabs {
      expect_tape(tab, :pillar, [Throw(30, 12, 65), Throw(590, 0, 10)])
      expect award(tab, :pillar) == "solved in par"
      tab.reload()
    }
  }
}

test "the notice comes back for each change that can't be saved, and goes with one that can" {
  tab = open_game()
  tab.set_storage_full(true)
  add_throw(tab, 590, 0, 10)
  tab.click("Dismiss")
  expect not tab.is_visible(failure_words)
  add_throw(tab, 30, 12, 65)
  expect tab.is_visible(failure_words)
  tab.set_storage_full(false)
  add_throw(tab, 595, 0, 10)
  expect not tab.is_visible(failure_words)
  tab.reload()
  expect_tape(tab, :pillar, [Throw(590, 0, 10), Throw(30, 12, 65), Throw(595, 0, 10)])
  expect award(tab, :pillar) == "solved"
  expect (tab.stored(:local, "progress") else "").contains(`"fewest_throws":{"pillar":2}`)
}

test "a waiting tape that has lost to another tab's stays lost, and its star is kept" {
  (first, second) = (open_game(), open_game())
  first.set_storage_full(true)
  add_throw(first, 30, 12, 65)
  first.set_storage_full(false)
  add_throw(second, 60, 1, 20)
  second.click("Take back")
  expect throws(first).is_empty() and first.is_visible(failure_words)
  add_throw(first, 590, 0, 10)
  expect_tape(second, :pillar, [Throw(590, 0, 10)])
  expect award(second, :pillar) == "solved in par"
}

test "a waiting tape loses even to a write that this tab hasn't heard of" {
  tab = open_game()
  tab.set_storage_full(true)
  add_throw(tab, 60, 1, 20)
  tab.set_storage_full(false)
  tab.store(:local, "progress", gate_is_damaged, is_heard: false)
  add_throw(tab, 590, 0, 10)
  tab.reload()
  expect_tape(tab, :pillar, [Throw(30, 12, 65), Throw(590, 0, 10)])
  expect tab.stored(:local, "progress.unread") == gate_is_damaged
}

test "a waiting tape outlasts storage being cleared to make room, or damaged" {
  tab = open_game()
  store_tape(tab, [Throw(60, 1, 20)])
  tab.set_storage_full(true)
  add_throw(tab, 120, 2, 20)
  tab.set_storage_full(false)
  text = each(none, some("not a save"))
  tab.store(:local, "progress", text)
  add_throw(tab, 180, 3, 20)
  tab.reload()
  expect_tape(tab, :pillar, [Throw(60, 1, 20), Throw(120, 2, 20), Throw(180, 3, 20)])
  expect tab.stored(:local, "progress.unread") == text
}

test "a choice of courtyard that can't be saved gets the one notice, and waits too" {
  tab = open_game()
  tab.set_storage_full(true)
  tab.click("Gate")
  expect tab.texts(css("[role=alert] p")) == [failure_words]
  tab.click("Add throw")
  expect tab.count(css("[role=alert]")) == 1
  tab.set_storage_full(false)
  tab.click("Add throw")
  expect not tab.is_visible(failure_words)
  tab.reload()
  expect tab.is_visible("Par 2") and throws(tab).size == 2
}

test "a change that leads back to an earlier unsaved tape is still saved" {
  (first, second) = (open_game(), open_game())
  first.set_storage_full(true)
  add_throw(first, 60, 1, 20)
  first.set_storage_full(false)
  add_throw(second, 60, 1, 20)
  add_throw(second, 120, 2, 20)
  first.click("Take back")
  expect_tape(second, :pillar, [Throw(60, 1, 20)])
  expect not first.is_visible(failure_words)
}

test "throws that were waiting on a text that isn't a save outlast another tab's replacing it" {
  (first, second) = (open_game(stored: "not a save"), open_game())
  first.set_storage_full(true)
  for _ in 0..2 { first.click("Add throw") }
  first.set_storage_full(false)
  second.click("Bell")
  second.click("Add throw")
  first.click("Add throw")
  expect throws(second).size == 1 and throws_in(second, :pillar).size == 3
}

test "two tabs that are both waiting save their own courtyards, and keep each other's" {
  set_time_limit(120s)
  (first, second) = (open_game(), open_game())
  gate_throws: List<Throw> = [Throw(30, 45, 31), Throw(150, 12, 62)]
  first.set_storage_full(true)
  add_throw(first, 30, 12, 65)
  play_tape(second, :gate, gate_throws)
  first.set_storage_full(false)
  add_throw(first, 590, 0, 10)
  expect award(second, :pillar) == "solved in par" and award(second, :gate) == "solved in par"
  expect throws(second) == ["0.50 s · 45° · 31%", "2.50 s · 12° · 62%"]
  expect second.is_visible(failure_words)

  add_throw(second, 590, 0, 10)
  expect not first.is_visible(failure_words) and not second.is_visible(failure_words)
  written = saved_progress(first)
  expect written.tape(:pillar).throws == [Throw(30, 12, 65), Throw(590, 0, 10)]
  expect written.tape(:gate).throws == gate_throws + [Throw(590, 0, 10)]
  expect written.best(:pillar) == 1 and written.best(:gate) == 2
}

test "the notice goes with a change that leads back to what's saved, though there's no room" {
  tab = open_game()
  add_throw(tab, 60, 1, 20)
  tab.set_storage_full(true)
  add_throw(tab, 120, 2, 20)
  expect tab.is_visible(failure_words)
  tab.click("Take back")
  expect not tab.is_visible(failure_words) and throws(tab) == ["1.00 s · 1° · 20%"]
  expect saved_progress(tab).tape(:pillar).throws == [Throw(60, 1, 20)]
}

test "the two notices are dismissed apart, and only that of a failure comes back" {
  text = `{"tapes":{"gate":7}}`
  tab = open_game(stored: text)
  tab.set_storage_full(true)
  add_throw(tab, 60, 1, 20)
  notices = css("[role=alert] p")
  expect tab.texts(notices) == [about_gate, failure_words]
  tab.click(css(".alert button"))
  expect tab.texts(notices) == [failure_words]
  tab.click("Dismiss")
  expect tab.texts(notices).is_empty()
  add_throw(tab, 120, 2, 20)
  expect tab.texts(notices) == [failure_words] and tab.stored(:local, "progress") == text
}

test "a dismissed notice comes back for a change of courtyard only if that can't be saved" {
  tab = open_game()
  tab.set_storage_full(true)
  tab.click("Add throw")
  tab.click("Dismiss")
  tab.click("Gate")
  expect tab.is_visible(failure_words)
  tab.click("Dismiss")
  tab.set_storage_full(false)
  tab.click("Bell")
  expect not tab.is_visible(failure_words)
}

// Two tabs play while storage fills and is freed, and are compared with a plain model.

const played: List<Puzzle> = [:pillar, :gate]
const unsolved = 99

// A courtyard as it's saved, or as a tab shows it.
data Yard { throws: List<Throw> = [], best: Int = unsolved }

data Model { saved: List<Yard>, shown: List<List<Yard>>, is_full: Bool = false }

fn Model.change(edit self, who: Int, at: Int, made: [Throw], is_added: Bool) {
  edit yard = @shown[who][at]
  yard.throws = made
  if is_added and record(played[at].courtyard(), tape_of(made)).fed_at() is not none {
    yard.best = min(yard.best, made.size)
  }

  if @is_full { return }
  for index, now in copy @shown[who] {
    edit other = @shown[1 - who][index]
    if now.throws != @saved[index].throws { other.throws = now.throws }
    other.best = min(other.best, now.best)
    @saved[index] = now
  }
}

fn expect_like(model: Model, tabs: [BrowserTab], places: [Int]) {
  written = saved_progress(tabs[0])
  for at, puzzle in played {
    expect Yard { throws: written.tape(puzzle).throws, best: written.best(puzzle) else unsolved }
      == model.saved[at]
  }

  for who, tab in tabs {
    yard = model.shown[who][places[who]]
    showing = played[places[who]]
    expect throws(tab) == yard.throws.map(throw => throw.summary())
    expect award(tab, showing)
      == if yard.best == unsolved {
        "none"
      } else if yard.best <= showing.par() {
        "solved in par"
      } else {
        "solved"
      }
  }
}

// Makes a change that suits the tape, and gives the tape that it should leave.
fn change_tape(tab: BrowserTab, puzzle: Puzzle, made: [Throw], choice: Int) -> List<Throw> {
  if made.size > 0 and choice == 0 {
    tab.click("Erase the tape")
    tab.click("Erase")
    return []
  }

  if made.size > 3 or (made.size > 0 and choice == 1) {
    tab.click("Take back")
    return made[..made.size - 1]
  }

  helpful = puzzle.solution().first_where(throw => choice > 2 and not made.has(throw))
  throw = helpful else Throw(590 + made.size, choice, 10)
  add_throw(tab, throw.tick, throw.angle, throw.strength)
  made + [throw]
}

test "whenever storage fills or is freed, each change in two tabs is saved or gets the notice" {
  set_time_limit(120s)
  var rng = random.new(each(1, 2, 3, 4))
  tabs = [open_game(), open_game()]
  blank = List.filled(played.size, Yard {})
  var model = Model { saved: blank, shown: [blank, blank] }
  var places = [0, 0]
  for _ in 0..24 {
    if rng.chance(0.4) {
      model.is_full = not model.is_full
      tabs[0].set_storage_full(model.is_full)
    }

    (who, at) = (rng.below(2), rng.below(2))
    tab = tabs[who]
    if tab.is_visible(failure_words) and rng.chance(0.7) { tab.click("Dismiss") }
    if places[who] != at {
      places[who] = at
      tab.click(css(tab_of(played[at])))
      if tab.is_visible(failure_words) and rng.chance(0.7) { tab.click("Dismiss") }
    }

    before = copy model.shown[who][at].throws
    made = change_tape(tab, played[at], before, rng.below(6))
    model.change(who, at, made, made.size > before.size)
    expect_like(model, tabs, places)
    if model.shown[who] != model.saved { expect tab.is_visible(failure_words) }
    if not model.is_full { expect not tab.is_visible(failure_words) }
  }
}
