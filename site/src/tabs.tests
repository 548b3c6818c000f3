// The courtyards' tabs.
import test_tabs { BrowserTab, css }
import ./helpers { color_at, open_game, open_phone, picture, solved_save, tab_of }
import ./rules/puzzles { Puzzle }

with test_tabs

test "choosing a courtyard shows its goal and its picture" {
  tab = open_game()
  expect color_at(tab, 690, 440) == "clear"
  tab.click("Gate")
  expect tab.has_text(css(".goal"), "A ball in the basket holds the gate open.")
  expect color_at(tab, 690, 440) == "#3f7480"
}

// Every name and award is wholly in the window and clear of the others, and nothing scrolls.
fn expect_tabs_in_view(tab: BrowserTab, width: Int) {
  boxes = tab.bounding_boxes(css("[role=tab]"))
  expect boxes.size == 6 and boxes.all(box => boxes.count(other => other.overlaps(box)) == 1)
  for box in tab.bounding_boxes(css("[role=tab], .award svg")) {
    expect (width, box.x >= 0 and box.x + box.width <= F64(width) and box.y >= 0) == (width, true)
    expect box.width >= 12
  }

  for part in ["html", "[role=tablist]", "[role=tab]"] {
    expect (width, part, tab.overflows_horizontally(css(part))) == (width, part, false)
  }
}

test "with six stars, every tab is in view, and the picture and Add throw still fit" {
  tab = open_phone(360, 740)
  tab.store(:local, "progress", solved_save(Puzzle.all))
  tab.click(css(tab_of(:hoist)))
  tab.reload()
  expect tab.texts(css("[aria-selected=true]")) == ["Hoist"] and tab.count(css(".star")) == 6
  for width in [320, 360, 700, 1280] {
    // A reload may leave a phone scrolled by one line, which a wider window mustn't inherit.
    if width > 360 { tab.scroll_by(css("h1"), 0, -100) }
    tab.resize(width, 740)
    expect_tabs_in_view(tab, width)
    button = tab.bounding_box("Add throw")
    if width <= 360 {
      expect tab.bounding_box(picture).y >= 0 and button.y + button.height <= 740
    }
  }
}

test "at 1280 by 800, six stars take no room from the picture" {
  tab = open_game()
  tab.click("Hoist")
  tab.resize(1280, 800)
  tab.store(:local, "progress", solved_save(Puzzle.all))
  expect tab.count(css(".star")) == 6 and tab.bounding_box(picture).width >= 668
  expect tab.bounding_box(css("main")).height <= 800
}

test "at any width from 320 up and with any awards, every tab is in view and no part scrolls sideways" {
  set_time_limit(120s)
  tab = open_game()
  scores = each(`"hoist":3`, `"pillar":8,"gate":2,"bell":8,"wall":2,"fountain":8,"hoist":3`)
  tab.store(:local, "progress", `{"fewest_throws":{` + scores + "}}")
  for width in [320, 340, 360, 390, 430, 480, 519, 520, 640, 768, 979, 980, 1100, 1920] {
    tab.resize(width, 800)
    expect_tabs_in_view(tab, width)
    expect (width, tab.overflows_horizontally(css("main :is(header, section)"))) == (width, false)
  }
}
