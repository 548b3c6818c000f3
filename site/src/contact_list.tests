import test_tabs { css, wait }
import ./helpers { add_throw, counter, full_tape, marks_of, open_game, rows, store_tape }
import ./rules/tape { Throw, time_text }

with test_tabs

test "the list tells a winning throw's story, and a time in it seeks the tape" {
  tab = open_game()
  expect tab.is_visible("Nothing has touched anything yet.")
  add_throw(tab, 30, 12, 65)
  expect rows(tab) == [
    "1.17 s Ball 1 hits the roll new",
    "1.30 s Ball 1 hits the pillar new",
    "1.57 s Ball 1 hits the pillar new",
    "1.98 s The roll hits the far wall new",
    "2.00 s The roll hits the cobbles new",
    "2.10 s Ball 1 hits the cobbles new",
    "2.27 s The roll reaches the pigeon new",
    "2.63 s Ball 1 hits the cobbles new",
    "2.90 s Ball 1 hits the cobbles new",
  ]

  tab.click("2.27 s")
  expect counter(tab) == "2.27 s"
}

test "the list counts what a newcomer changed, and picks out the first change" {
  tab = open_game()
  add_throw(tab, 30, 12, 65)
  add_throw(tab, 0, 55, 35)
  expect tab.texts(css(".tally")) == ["● 0 repeated", "◆ 14 new", "✕ 9 spoiled"]
  expect tab.texts(css(".first-departure")) == ["Ball 2 hits ball 1"]

  tab.click("Take back")
  add_throw(tab, 540, 0, 20)
  expect tab.texts(css(".tally")) == ["● 9 repeated", "◆ 1 new", "✕ 0 spoiled"]
  expect tab.texts(css("tr:has(.first-departure)")) == ["9.75 s Ball 2 hits the cobbles new"]
}

test "on a full tape, the list has every contact of both loops" {
  tab = open_game()
  store_tape(tab, full_tape)
  expect rows(tab) == marks_of(full_tape)
    .map(mark => "{time_text(mark.contact.tick)} {mark.contact.description()} {mark.change.label}")
  expect tab.texts(css("tr:has(.first-departure)")) == ["6.83 s Ball 8 hits ball 1 new"]
}

test "a narrow phone doesn't cut off what was hit" {
  tab = open_game()
  tab.resize(320, 640)
  add_throw(tab, 30, 12, 65)
  expect not tab.overflows_horizontally(css("td", text: "The roll reaches the pigeon"))
}

// A list this long draws only the rows that are in view.
test "at any width, every contact of a long list can be scrolled to and read in full" {
  set_time_limit(120s)
  made = [
    Throw(2, -26, 98), Throw(0, 83, 96), Throw(2, -19, 94), Throw(2, 30, 80), Throw(2, -33, 88),
    Throw(1, -46, 50), Throw(2, 21, 60), Throw(1, 2, 30),
  ]
  expected = marks_of(made)
    .map(mark => "{time_text(mark.contact.tick)} {mark.contact.description()} {mark.change.label}")
  tab = open_game()
  store_tape(tab, made)
  tab.resize(each(320, 360, 1280), 800)
  expect rows(tab).size < expected.size

  var seen = Set<Text>()
  for _ in 0..expected.size / 8 {
    for row in rows(tab) { seen.add(row) }
    expect not tab.overflows_horizontally(css("td"))
    tab.scroll_by(css(".rows"), 0, 400)
    wait(200ms)
  }

  expect expected.filter(row => not seen.has(row)) == []
}
