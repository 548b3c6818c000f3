import test_tabs { BrowserTab, css }
import ./helpers { add_throw, full_tape, open_game, ruler, store_tape, throws }

with test_tabs

test "each courtyard keeps its own tape, even after a reload" {
  tab = open_game()
  add_throw(tab, 61, 12, 65)
  tab.click("Gate")
  expect throws(tab).is_empty()
  add_throw(tab, 0, -3, 20)
  tab.reload()
  expect throws(tab) == ["0.00 s · -3° · 20%"]
  tab.click(css("[role=tab]", showing: "Pillar"))
  expect throws(tab) == ["1.02 s · 12° · 65%"]
}

test "two tabs add to one tape, and neither loses the other's throw" {
  (first, second) = (open_game(), open_game())
  first.type("Angle", "1")
  add_throw(second, 60, 2, 20)
  first.click("Add throw")
  expect throws(first) == ["1.00 s · 2° · 20%", "0.50 s · 1° · 40%"]
  expect throws(second) == throws(first)
}

test "erasing the tape asks first" {
  tab = open_game()
  tab.click("Add throw")
  tab.click("Erase the tape")
  tab.click("Cancel")
  expect throws(tab).size == 1
  tab.click("Erase the tape")
  tab.click("Erase")
  expect throws(tab).is_empty() and tab.is_disabled("Erase the tape")
}

test "a yes doesn't erase throws that another tab added after the question" {
  (first, second) = (open_game(), open_game())
  add_throw(first, 30, 1, 20)
  first.click("Erase the tape")
  add_throw(second, 60, 2, 20)
  expect first.has_text(css("dialog"), "This removes 1 throw.")
  first.click("Erase")
  expect throws(second) == ["0.50 s · 1° · 20%", "1.00 s · 2° · 20%"]
  expect first.is_visible("The tape was changed in another tab, so it wasn't erased.")

  first.click("Erase the tape")
  first.click("Erase")
  expect throws(second).is_empty()
}

test "a saved throw is read only if it's possible" {
  tab = open_game()
  text = `{"tapes":{"pillar":{"throws":[{"tick":599,"angle":0,"strength":50}]}}}`
  tab.store(:local, "progress", text)
  expect throws(tab) == ["9.98 s · 0° · 50%"]
  tab.store(:local, "progress", text.replace("599", "600"))
  tab.reload()
  expect throws(tab).is_empty()
}

test "the game can be played when nothing can be saved" {
  tab = open_game()
  tab.set_storage_full(true)
  tab.click("Gate")
  tab.click("Add throw")
  tab.click("Add throw")
  expect throws(tab).size == 2
}

fn timeline_and_list(tab: BrowserTab) -> Text {
  tab.click(ruler)
  tab.screen().cut_text("Loop ").1 else panic("the timeline has no heading")
}

test "each throw that's taken back restores the timeline and the list, from a full tape down" {
  set_time_limit(120s)
  tab = open_game()
  var shown = List<Text>()
  for throw in full_tape {
    shown.push(timeline_and_list(tab))
    add_throw(tab, throw.tick, throw.angle, throw.strength)
  }

  tab.reload()
  for before in reverse shown {
    expect timeline_and_list(tab) != before
    tab.click("Take back")
    expect timeline_and_list(tab) == before
  }
}

test "a saved tape of nine throws isn't read" {
  tab = open_game()
  store_tape(tab, full_tape)
  text = tab.stored(:local, "progress") else panic("nothing was saved")
  tab.store(:local, "progress", text.replace("[", `[{"tick":0,"angle":0,"strength":50},`))
  tab.reload()
  expect tab.is_visible("Loop 0")
}
