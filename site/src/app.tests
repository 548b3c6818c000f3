import test_tabs { BrowserTab, css, wait }
import ./helpers {
  add_throw, color_at, counter, dials, open_game, open_phone, picture, play_tape, ruler, set_dials,
  solved_save, tab_of, throws,
}
import ./rules/helpers as rules { hoist_throws }
import ./rules/puzzles { Puzzle }
import ./rules/tape { Throw }

with test_tabs

test "the page fits a phone" {
  tab = open_game()
  tab.resize(360, 740)
  add_throw(tab, 30, 12, 65)
  add_throw(tab, 255, 0, 20)
  tab.type("Moment", "599")
  expect not tab.overflows_horizontally(css("html"))
}

// The last of these changes all thirteen things that can change.
const chaotic_tape: List<Throw> = [
  Throw(0, 15, 59), Throw(2, 73, 76), Throw(1, 3, 95), Throw(0, 26, 30), Throw(0, 50, 14),
  Throw(0, -44, 97), Throw(2, -21, 35), Throw(0, -83, 15),
]

// This one feeds the pigeon, and its flag has the longest words that there are.
const winning_tape: List<Throw> = hoist_throws + [
  Throw(599, 0, 10), Throw(590, 0, 10), Throw(580, 40, 90), Throw(570, 60, 90), Throw(500, 0, 12),
]

fn is_in_window(tab: BrowserTab, target: Str) -> Bool {
  (box, page) = (tab.bounding_box(target), tab.bounding_box(css("html")))
  box.y >= page.y and box.y + box.height <= page.y + 800 and 0.0 <= box.x <= 1280 - box.width
}

test "at 1280 by 800, the picture keeps its size, and fits with all twelve lanes of a full tape" {
  set_time_limit(120s)
  tab = open_game()
  tab.click("Hoist")
  tab.resize(1280, 800)
  blank = tab.bounding_box(picture)
  for throw in each(chaotic_tape, winning_tape) {
    add_throw(tab, throw.tick, throw.angle, throw.strength)
    expect tab.bounding_box(picture) == blank
  }

  wait(9s)
  if tab.count(css(".changes li")) > 0 { tab.click(css(".changes li:last-child button")) }
  expect tab.bounding_box(picture) == blank and is_in_window(tab, picture)
  expect tab.count(css(".lane:not(.ruler)")) == 12

  // The ruler is the first of them.
  var above = blank.y + blank.height
  for number in 1..=13 {
    lane = css(".lane:nth-child({number}) .track")
    box = tab.bounding_box(lane)
    expect is_in_window(tab, lane) and box.y >= above and box.height >= 14
    above = box.y + box.height
  }

  expect tab.bounding_box(css("main")).height <= 800
}

test "with bounces hidden, a full tape and the switch fit 1280 by 800, and a phone" {
  set_time_limit(120s)
  later = [
    Throw(205, 33, 77), Throw(60, 70, 60), Throw(100, 10, 90), Throw(300, 50, 70),
    Throw(20, 40, 20),
  ]
  tab = open_game()
  play_tape(tab, :hoist, hoist_throws + later)
  tab.resize(1280, 800)
  tab.click("Hide bounces")
  expect tab.texts(css(".tally")) == ["● 42 repeated", "◆ 16 new", "✕ 11 spoiled"]
  expect tab.is_visible("27 bounces hidden")

  // The picture was this wide before there was a switch.
  expect tab.bounding_box(picture).width >= 668 and is_in_window(tab, picture)
  expect tab.count(css(".lane:not(.ruler)")) == 12 and tab.bounding_box(css("main")).height <= 800
  for number in 1..=13 { expect is_in_window(tab, css(".lane:nth-child({number})")) }
  expect is_in_window(tab, css(".timeline label"))

  // The switch covers no lane, and nor does it cover the ruler.
  for width in [1280, 980, 640, 639, 360] {
    tab.resize(width, 800)
    (switch, seconds) = (tab.bounding_box(css(".timeline label")), tab.bounding_box(ruler))
    bottom = switch.y + switch.height
    expect bottom <= tab.bounding_box(css(".lane-gate")).y
    expect bottom <= seconds.y or switch.x + switch.width <= seconds.x
    expect not tab.overflows_horizontally(css("html"))
  }
}

test "at 1280 by 800, the longest list is all in view, and leaves room for what Contacts says" {
  set_time_limit(120s)
  tab = open_game()
  play_tape(tab, :hoist, chaotic_tape)
  tab.resize(1280, 800)
  if each(false, true) { tab.click("Hide bounces") }
  tab.click("0.38 s: The basket changes the gate")
  (list, last) =
    (tab.bounding_box(css(".changes ol")), tab.bounding_box(css(".changes li:last-child")))
  expect last.y + last.height <= list.y + list.height + 1
  rows = tab.bounding_box(css(".rows"))
  words = tab.bounding_box(css(".table-message"))
  expect words.y + words.height <= rows.y + rows.height and is_in_window(tab, css(".rows"))
}

test "the longest list and its lanes fit a narrow phone, with a line chosen" {
  set_time_limit(120s)
  tab = open_game()
  play_tape(tab, :hoist, chaotic_tape)
  tab.resize(320, 640)
  if each(false, true) { tab.click("Hide bounces") }
  tab.click("0.32 s: The bell changes the fountain")
  expect tab.count(css(".changes li")) == 13
  for part in ["html", ".changes ol", ".filters", ".showing", ".rows"] {
    expect (part, tab.overflows_horizontally(css(part))) == (part, false)
  }
}

test "a phone on its side can show the thrower and the cobbles at once" {
  expect open_phone(844, 340).bounding_box(picture).height <= 340
}

// A swipe on the picture throws, so a finger needs somewhere else to scroll by.
test "in any window the picture keeps its shape, and leaves room for a finger above or below it" {
  set_time_limit(120s)
  tab = open_game()
  for width in [320, 568, 844, 979, 980, 1366, 2560] {
    for height in [280, 390, 768, 1440] {
      tab.resize(width, height)
      box = tab.bounding_box(picture)
      expect box.height <= F64(height - 48)
      expect box.width.is_near(box.height * 16 / 9, 1.0) and box.width >= 300
      expect not tab.overflows_horizontally(css("html"))
    }
  }
}

test "a swipe that scrolls a phone changes nothing, wherever it starts outside the picture" {
  set_time_limit(120s)
  tab = open_phone(360, 740)
  add_throw(tab, 540, 0, 20)
  set_dials(tab, 77, -12, 63)
  for target in [
    css(".goal"),
    css("[aria-label='Moment']"),
    css("[aria-label='Angle']"),
    css("[aria-label='Strength']"),
    css(".buttons .primary"),
    css(".departure button"),
    css(".timeline label"),
    ruler,
    css("[aria-label='Pigeon'] .track"),
    css("[aria-label='Roll'] .track"),
    css("[aria-label='Ball 1'] .track"),
    css(".mark"),
    css(".next .track"),
    css("tbody button"),
  ] {
    box = tab.bounding_box(target)

    // No thumb goes quite straight.
    tab.finger_down(target, box.width / 2, box.height / 2)
    tab.finger_move(target, box.width / 2 + 20, -100)
    tab.finger_up()
    expect (target, counter(tab), dials(tab)) == (target, "1.28 s", ["1.28 s", "-12°", "63%"])
    expect ["Moment", "Angle", "Strength"].map(dial => tab.value(dial)) == ["77", "-12", "63"]
    expect throws(tab).size == 1 and not tab.is_checked("Hide bounces")
  }
}

test "choosing a courtyard shows its goal and its picture" {
  tab = open_game()
  expect color_at(tab, 690, 440) == "clear"
  tab.click("Gate")
  expect tab.has_text(css(".goal"), "A ball in the basket holds the gate open.")
  expect color_at(tab, 690, 440) == "#3f7480"
}

test "the roll is painted where it is at each moment, loop after loop" {
  tab = open_game()
  tab.click("Hoist")
  wait(4.8s)
  expect color_at(tab, 380, 419) == "#e5a04c"
  wait(4.4s)
  expect color_at(tab, 380, 99) == "#e5a04c"
  expect color_at(tab, 380, 419) == "clear"
  wait(5.8s)
  expect color_at(tab, 380, 419) == "#e5a04c"
}

test "a ghost shows where the roll was in the last loop, once it's somewhere else" {
  tab = open_game()
  add_throw(tab, 30, 12, 65)
  tab.type("Angle", "-80")
  tab.type("Moment", "20")
  expect color_at(tab, 480, 369) == "#e5a04c"
  tab.type("Moment", "400")
  expect color_at(tab, 480, 369) != "clear"

  // In the next loop, the roll goes the same way as it did in this one.
  tab.click("Add throw")
  tab.type("Moment", "400")
  expect color_at(tab, 480, 369) == "clear"
}

test "the first departure is ringed where it happens" {
  tab = open_game()
  add_throw(tab, 300, 0, 20)
  tab.click(css(".departure button"))
  expect color_at(tab, 221 + 26, 481) == "#ffc65c"
}

test "the page survives being used at random" {
  set_time_limit(120s)
  open_game().run_random_steps(30)
}

test "How to play explains the bars, the lines and the switch, and opens at its start on a phone" {
  tab = open_game()
  tab.resize(320, 640)
  tab.click("How to play")
  for words in [
    "startled (striped) or fed",
    "An outline is",
    "chain of causes",
    "Show all",
    "Hide bounces",
  ] {
    expect tab.has_text(css("dialog"), words)
  }

  wait(1s)
  expect tab.bounding_box(css("dialog h2")).y > tab.bounding_box(css("dialog")).y
  expect not tab.overflows_horizontally(css("dialog"))
  tab.click("Close")
  expect tab.count(css("dialog")) == 0
}

// Every name and award is wholly in the window and clear of the others, and nothing scrolls.
fn expect_tabs_in_view(tab: BrowserTab, width: Int) {
  boxes = tab.bounding_boxes(css("[role=tab]"))
  expect boxes.size == 6 and boxes.all(box => boxes.count(other => other.overlaps(box)) == 1)
  for box in tab.bounding_boxes(css("[role=tab], .award svg")) {
    expect (width, box.x >= 0 and box.x + box.width <= F64(width) and box.y >= 0) == (width, true)
    expect box.width >= 12
  }

  for part in ["html", "[role=tablist]", "[role=tab]"] {
    expect (width, part, tab.overflows_horizontally(css(part))) == (width, part, false)
  }
}

test "with six stars, every tab is in view, and the picture and Add throw still fit" {
  tab = open_phone(360, 740)
  tab.store(:local, "progress", solved_save(Puzzle.all))
  tab.click(css(tab_of(:hoist)))
  tab.reload()
  expect tab.texts(css("[aria-selected=true]")) == ["Hoist"] and tab.count(css(".star")) == 6
  for width in [320, 360, 700, 1280] {
    // A reload may leave a phone scrolled by one line, which a wider window mustn't inherit.
    if width > 360 { tab.scroll_by(css("h1"), 0, -100) }
    tab.resize(width, 740)
    expect_tabs_in_view(tab, width)
    button = tab.bounding_box("Add throw")
    if width <= 360 {
      expect tab.bounding_box(picture).y >= 0 and button.y + button.height <= 740
    }
  }
}

test "at 1280 by 800, six stars take no room from the picture" {
  tab = open_game()
  tab.click("Hoist")
  tab.resize(1280, 800)
  tab.store(:local, "progress", solved_save(Puzzle.all))
  expect tab.count(css(".star")) == 6 and tab.bounding_box(picture).width >= 668
  expect tab.bounding_box(css("main")).height <= 800
}

test "at any width from 320 up and with any awards, every tab is in view and no part scrolls sideways" {
  set_time_limit(120s)
  tab = open_game()
  scores = each(`"hoist":3`, `"pillar":8,"gate":2,"bell":8,"wall":2,"fountain":8,"hoist":3`)
  tab.store(:local, "progress", `{"fewest_throws":{` + scores + "}}")
  for width in [320, 340, 360, 390, 430, 480, 519, 520, 640, 768, 979, 980, 1100, 1920] {
    tab.resize(width, 800)
    expect_tabs_in_view(tab, width)
    expect (width, tab.overflows_horizontally(css("main :is(header, section)"))) == (width, false)
  }
}
