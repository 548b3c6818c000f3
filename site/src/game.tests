import test_tabs { BrowserTab, css }
import ./helpers { add_throw, full_tape, open_game, ruler, throws }

with test_tabs

test "erasing the tape asks first" {
  tab = open_game()
  tab.click("Add throw")
  tab.click("Erase the tape")
  tab.click("Cancel")
  expect throws(tab).size == 1
  tab.click("Erase the tape")
  tab.click("Erase")
  expect throws(tab).is_empty() and tab.is_disabled("Erase the tape")
}

test "a yes doesn't erase throws that another tab added after the question" {
  (first, second) = (open_game(), open_game())
  add_throw(first, 30, 1, 20)
  first.click("Erase the tape")
  add_throw(second, 60, 2, 20)
  expect first.has_text(css("dialog"), "This removes 1 throw.")
  first.click("Erase")
  expect throws(second) == ["0.50 s · 1° · 20%", "1.00 s · 2° · 20%"]
  expect first.is_visible("The tape was changed in another tab, so it wasn't erased.")

  first.click("Erase the tape")
  first.click("Erase")
  expect throws(second).is_empty()
}

fn timeline_and_list(tab: BrowserTab) -> Text {
  tab.click(ruler)
  tab.screen().cut_text("Loop ").1 else panic("the timeline has no heading")
}

test "each throw that's taken back restores the timeline and the list, from a full tape down" {
  set_time_limit(120s)
  tab = open_game()
  var shown = List<Text>()
  for throw in full_tape {
    shown.push(timeline_and_list(tab))
    add_throw(tab, throw.tick, throw.angle, throw.strength)
  }

  tab.reload()
  for before in reverse shown {
    expect timeline_and_list(tab) != before
    tab.click("Take back")
    expect timeline_and_list(tab) == before
  }
}
