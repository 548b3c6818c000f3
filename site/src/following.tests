import test_tabs { BrowserTab, css, wait }
import ./helpers {
  add_throw, counter, dials, lines, open_game, open_phone, play_tape, rows, ruler, set_dials,
  showing,
}
import ./rules/helpers as rules { hoist_throws }
import ./rules/tape { Throw }

with test_tabs

const fountain_line = "4.18 s: The fountain changes the roll"

fn highlighted(tab: BrowserTab) -> List<Text> { tab.texts(css(".changes .in-chain")) }

fn is_nothing_chosen(tab: BrowserTab) -> Bool {
  highlighted(tab) == [] and showing(tab) == [] and not tab.is_visible("Show all")
}

test "choosing a line pauses there, highlights its chain, and lists just its thing's contacts" {
  tab = open_game()
  play_tape(tab, :hoist, hoist_throws)
  (all_lines, all_rows, dials_before) = (lines(tab), rows(tab), dials(tab))
  (marks, flag) = (tab.count(css(".mark")), tab.texts(css(".flag")))
  expect is_nothing_chosen(tab) and all_rows.size == 31

  tab.click(fountain_line)
  wait(1s)
  expect counter(tab) == "4.18 s" and dials(tab) == dials_before
  expect highlighted(tab) == all_lines[..3]
  expect tab.texts(css(".changes [aria-current=true]")) == [fountain_line]
  expect showing(tab) == ["Showing 11 of 31"]
  expect rows(tab)[0] == "3.78 s Ball 2 hits the roll repeated"
  expect rows(tab) == all_rows.filter(row => row.contains("he roll"))
  expect tab.texts(css(".tally")) == ["● 8 repeated", "◆ 14 new", "✕ 9 spoiled"]
  expect tab.count(css(".mark")) == marks and tab.texts(css(".flag")) == flag

  tab.click(all_lines[4])
  expect highlighted(tab) == all_lines[..3] + all_lines[4..]
  expect rows(tab) == ["7.08 s The roll reaches the pigeon new"]

  tab.click("Show all")
  expect is_nothing_chosen(tab) and rows(tab) == all_rows and counter(tab) == "7.08 s"
}

test "the basket's contacts include its sides, and a thing may have none" {
  tab = open_game()
  play_tape(tab, :gate, [Throw(30, 45, 31)])
  all_rows = rows(tab)
  tab.click("1.53 s: Ball 1 changes the basket")
  expect rows(tab) == all_rows.filter(row => row.contains("the basket"))
  expect rows(tab).any(row => row.contains("side")) and rows(tab).any(row => row.contains("lands"))

  tab.click("1.55 s: The basket changes the gate")
  expect showing(tab) == ["Showing 0 of {all_rows.size}"]
  expect tab.is_visible("Nothing makes contact with the gate in either loop.")
}

test "a line can be chosen by the keyboard or by a finger" {
  tab = open_phone(360, 740)
  add_throw(tab, 30, 12, 65)
  tab.press_in("1.17 s: Ball 1 changes the roll", each("enter", "space"))
  expect counter(tab) == "1.17 s" and highlighted(tab).size == 1
  tab.tap("2.27 s: The roll changes the pigeon")
  expect counter(tab) == "2.27 s" and highlighted(tab).size == 2
}

test "the choice lasts through playing, scrubbing, aiming and choosing it again" {
  tab = open_game()
  play_tape(tab, :hoist, hoist_throws)
  tab.click(fountain_line)
  tab.click("Play")
  wait(8s)
  tab.click(ruler)
  set_dials(tab, 205, 33, 77)
  tab.click("3.78 s")
  expect showing(tab) == ["Showing 11 of 31"] and highlighted(tab).size == 3
  tab.click(fountain_line)
  expect showing(tab) == ["Showing 11 of 31"] and counter(tab) == "4.18 s"
}

// The roll has a line both before and after each of these.
test "the choice ends when the tape or the courtyard changes, and doesn't come back" {
  tab = open_game()
  play_tape(tab, :hoist, hoist_throws)
  tab.click(fountain_line)
  add_throw(tab, 205, 33, 77)
  expect is_nothing_chosen(tab) and rows(tab).size == 34

  tab.click("7.08 s: The pigeon changes the roll")
  tab.click("Take back")
  expect is_nothing_chosen(tab)

  tab.click(fountain_line)
  tab.click("Pillar")
  tab.click(css("[role=tab]", showing: "Hoist"))
  expect is_nothing_chosen(tab) and lines(tab).has(fountain_line)
}

test "another tab ends the choice by changing this tape, but not by changing another" {
  first = open_game()
  play_tape(first, :hoist, hoist_throws)
  second = open_game()
  first.click(fountain_line)
  add_throw(second, 30, 12, 65)
  expect showing(first) == ["Showing 11 of 31"]

  second.click(css("[role=tab]", showing: "Hoist"))
  expect is_nothing_chosen(second)
  add_throw(second, 205, 33, 77)
  expect is_nothing_chosen(first) and rows(first).size == 34
  second.click("Take back")
  expect is_nothing_chosen(first) and rows(first).size == 31
}

test "the choice isn't saved" {
  tab = open_game()
  play_tape(tab, :hoist, hoist_throws)
  saved = tab.stored(:local, "progress")
  tab.click(fountain_line)
  expect tab.stored(:local, "progress") == saved
  tab.reload()
  expect is_nothing_chosen(tab) and lines(tab).has(fountain_line)
}

test "a chosen thing's contacts begin in view, however far the list was scrolled" {
  tab = open_game()
  play_tape(tab, :hoist, hoist_throws)
  tab.resize(1280, 800)
  tab.scroll_by(css(".rows"), 0, 2000)
  tab.click(fountain_line)
  wait(200ms)
  expect tab.bounding_box("3.78 s").y >= tab.bounding_box(css(".rows")).y + 20
}
