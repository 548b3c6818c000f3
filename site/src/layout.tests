// What fits in a window of each size.
import test_tabs { BrowserTab, css, wait }
import ./helpers { add_throw, open_game, open_phone, picture, play_tape, ruler }
import ./rules/helpers as rules { hoist_throws }
import ./rules/tape { Throw }

with test_tabs

test "the page fits a phone" {
  tab = open_game()
  tab.resize(360, 740)
  add_throw(tab, 30, 12, 65)
  add_throw(tab, 255, 0, 20)
  tab.type("Moment", "599")
  expect not tab.overflows_horizontally(css("html"))
}

// The last of these changes all thirteen things that can change.
const chaotic_tape: List<Throw> = [
  Throw(0, 15, 59), Throw(2, 73, 76), Throw(1, 3, 95), Throw(0, 26, 30), Throw(0, 50, 14),
  Throw(0, -44, 97), Throw(2, -21, 35), Throw(0, -83, 15),
]

// This one feeds the pigeon, and its flag has the longest words that there are.
const winning_tape: List<Throw> = hoist_throws + [
  Throw(599, 0, 10), Throw(590, 0, 10), Throw(580, 40, 90), Throw(570, 60, 90), Throw(500, 0, 12),
]

fn is_in_window(tab: BrowserTab, target: Str) -> Bool {
  (box, page) = (tab.bounding_box(target), tab.bounding_box(css("html")))
  box.y >= page.y and box.y + box.height <= page.y + 800 and 0.0 <= box.x <= 1280 - box.width
}

test "at 1280 by 800, the picture keeps its size, and fits with all twelve lanes of a full tape" {
  set_time_limit(120s)
  tab = open_game()
  tab.click("Hoist")
  tab.resize(1280, 800)
  blank = tab.bounding_box(picture)
  for throw in each(chaotic_tape, winning_tape) {
    add_throw(tab, throw.tick, throw.angle, throw.strength)
    expect tab.bounding_box(picture) == blank
  }

  wait(9s)
  if tab.count(css(".changes li")) > 0 { tab.click(css(".changes li:last-child button")) }
  expect tab.bounding_box(picture) == blank and is_in_window(tab, picture)
  expect tab.count(css(".lane:not(.ruler)")) == 12

  // The ruler is the first of them.
  var above = blank.y + blank.height
  for number in 1..=13 {
    lane = css(".lane:nth-child({number}) .track")
    box = tab.bounding_box(lane)
    expect is_in_window(tab, lane) and box.y >= above and box.height >= 14
    above = box.y + box.height
  }

  expect tab.bounding_box(css("main")).height <= 800
}

test "with bounces hidden, a full tape and the switch fit 1280 by 800, and a phone" {
  set_time_limit(120s)
  later = [
    Throw(205, 33, 77), Throw(60, 70, 60), Throw(100, 10, 90), Throw(300, 50, 70),
    Throw(20, 40, 20),
  ]
  tab = open_game()
  play_tape(tab, :hoist, hoist_throws + later)
  tab.resize(1280, 800)
  tab.click("Hide bounces")
  expect tab.texts(css(".tally")) == ["● 42 repeated", "◆ 16 new", "✕ 11 spoiled"]
  expect tab.is_visible("27 bounces hidden")

  // The switch takes no room from the picture, which fills its column at 668 pixels.
  expect tab.bounding_box(picture).width >= 668 and is_in_window(tab, picture)
  expect tab.count(css(".lane:not(.ruler)")) == 12 and tab.bounding_box(css("main")).height <= 800
  for number in 1..=13 { expect is_in_window(tab, css(".lane:nth-child({number})")) }
  expect is_in_window(tab, css(".timeline label"))

  // The switch covers no lane, and nor does it cover the ruler.
  for width in [1280, 980, 640, 639, 360] {
    tab.resize(width, 800)
    (switch, seconds) = (tab.bounding_box(css(".timeline label")), tab.bounding_box(ruler))
    bottom = switch.y + switch.height
    expect bottom <= tab.bounding_box(css(".lane-gate")).y
    expect bottom <= seconds.y or switch.x + switch.width <= seconds.x
    expect not tab.overflows_horizontally(css("html"))
  }
}

test "at 1280 by 800, the longest list is all in view, and leaves room for what Contacts says" {
  set_time_limit(120s)
  tab = open_game()
  play_tape(tab, :hoist, chaotic_tape)
  tab.resize(1280, 800)
  if each(false, true) { tab.click("Hide bounces") }
  tab.click("0.38 s: The basket changes the gate")
  (list, last) =
    (tab.bounding_box(css(".changes ol")), tab.bounding_box(css(".changes li:last-child")))
  expect last.y + last.height <= list.y + list.height + 1
  rows = tab.bounding_box(css(".rows"))
  words = tab.bounding_box(css(".table-message"))
  expect words.y + words.height <= rows.y + rows.height and is_in_window(tab, css(".rows"))
}

test "the longest list and its lanes fit a narrow phone, with a line chosen" {
  set_time_limit(120s)
  tab = open_game()
  play_tape(tab, :hoist, chaotic_tape)
  tab.resize(320, 640)
  if each(false, true) { tab.click("Hide bounces") }
  tab.click("0.32 s: The bell changes the fountain")
  expect tab.count(css(".changes li")) == 13
  for part in ["html", ".changes ol", ".filters", ".showing", ".rows"] {
    expect (part, tab.overflows_horizontally(css(part))) == (part, false)
  }
}

test "a phone on its side can show the thrower and the cobbles at once" {
  expect open_phone(844, 340).bounding_box(picture).height <= 340
}

// A swipe on the picture throws, so a finger needs somewhere else to scroll by.
test "in any window the picture keeps its shape, and leaves room for a finger above or below it" {
  set_time_limit(120s)
  tab = open_game()
  for width in [320, 568, 844, 979, 980, 1366, 2560] {
    for height in [280, 390, 768, 1440] {
      tab.resize(width, height)
      box = tab.bounding_box(picture)
      expect box.height <= F64(height - 48)
      expect box.width.is_near(box.height * 16 / 9, 1.0) and box.width >= 300
      expect not tab.overflows_horizontally(css("html"))
    }
  }
}
