import test_tabs { BrowserTab, css, open_blank_tab }
import ./helpers { add_throw, throws }
import ./rules/drawn_saves { Kept, drawn_save }
import ./rules/puzzles { Puzzle }
import ./rules/tape { Throw }

with test_tabs

const gate_is_damaged = """
  \{"tapes": \{"pillar": \{"throws": [\{"tick": 30, "angle": 12, "strength": 65}]},
    "gate": \{"throws": [\{"tick": 30, "angle": 45, "strength": 31},
      \{"tick": 600, "angle": 12, "strength": 62}]}},
    "fewest_throws": \{"pillar": 1, "gate": 2}}
  """

fn open_save(text: Str) -> BrowserTab {
  tab = open_blank_tab()
  tab.set_frame_rate(5)
  tab.store(:local, "progress", text)
  tab.visit("/")
  tab
}

fn tab_of(puzzle: Puzzle) -> Text { "[role=tab]:nth-of-type({Int(puzzle) + 1})" }

fn throws_in(tab: BrowserTab, puzzle: Puzzle) -> List<Text> {
  tab.click(css(tab_of(puzzle)))
  throws(tab)
}

fn award(tab: BrowserTab, puzzle: Puzzle) -> Text {
  badge = css("{tab_of(puzzle)} .award")
  if tab.count(badge) == 0 { "none" } else { tab.name_of(badge) }
}

test "a damaged tape starts blank, and the other tapes and every star are kept" {
  tab = open_save(gate_is_damaged)
  expect throws(tab) == ["0.50 s · 12° · 65%"] and award(tab, :pillar) == "solved in par"
  expect throws_in(tab, :gate).is_empty() and award(tab, :gate) == "solved in par"
  expect tab.stored(:local, "progress") == gate_is_damaged

  tab.click("Bell")
  add_throw(tab, 30, 24, 37)
  expect tab.stored(:local, "progress.unread") == gate_is_damaged
  tab.reload()
  expect throws_in(tab, :pillar) == ["0.50 s · 12° · 65%"]
  expect throws_in(tab, :bell) == ["0.50 s · 24° · 37%"]
  expect award(tab, :pillar) == "solved in par" and award(tab, :gate) == "solved in par"
}

test "a best score of -3 earns no award" {
  expect award(open_save(`{"tapes":{},"fewest_throws":{"pillar":-3}}`), :pillar) == "none"
}

fn expect_shown(tab: BrowserTab, kept: [Kept]) {
  for puzzle in Puzzle.all {
    here = kept[Int(puzzle)]
    earned = match here.best {
      none => "none"
      some(best) => if best <= puzzle.par() { "solved in par" } else { "solved" }
    }

    expect (puzzle, throws_in(tab, puzzle)) == (puzzle, here.throws.map(throw => throw.summary()))
    expect (puzzle, award(tab, puzzle)) == (puzzle, earned)
  }
}

type Change = add | take_back | erase

test "whatever is damaged, the rest is kept on opening and by the next save" (
  seed: Int,
  change: Change,
) {
  set_time_limit(120s)
  save = drawn_save(seed)
  tab = open_save(save.text)
  expect_shown(tab, save.kept)
  expect tab.stored_keys(:local) == ["progress"] and tab.stored(:local, "progress") == save.text

  // A throw is added only to a blank tape, and misses, so that it can't change a score.
  var kept = copy save.kept
  at = kept.find_where(here => if change == :add {
    here.throws.is_empty()
  } else {
    not here.throws.is_empty()
  }) else return

  tab.click(css(tab_of(Puzzle.all[at])))
  match change {
    :add => {
      add_throw(tab, 599, 45, 10)
      kept[at].throws.push(Throw(599, 45, 10))
    }
    :take_back => {
      tab.click("Take back")
      _ = kept[at].throws.pop()
    }
    :erase => {
      tab.click("Erase the tape")
      tab.click("Erase")
      kept[at].throws.clear()
    }
  }

  tab.reload()
  expect_shown(tab, kept)
  expect tab.stored(:local, "progress.unread")
    == if kept.any(here => here.is_damaged) { some(save.text) } else { none }
}
