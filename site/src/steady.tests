// Nothing moves the picture under a finger.
import test_tabs { BoundingBox, css, wait }
import ./helpers {
  dials, gate_is_damaged, open_phone, picture, play_tape, solved_save, tab_of, throws,
}
import ./rules/helpers as rules { hoist_throws }
import ./rules/puzzles { Puzzle }
import ./rules/tape { Throw }

with test_tabs

// The press shows a moment after the pigeon is fed, and so brings the good news.
test "a tap that brings the good news only aims, and the picture holds still" {
  tab = open_phone(360, 740)
  play_tape(tab, :hoist, hoist_throws + [Throw(500, 35, 40)])
  tab.click("Take back")
  wait(1s)
  box = tab.bounding_box(picture)
  expect not tab.is_visible("Next courtyard")
  tab.finger_down(picture, 100, 60)
  expect tab.is_visible("Next courtyard") and tab.bounding_box(picture) == box
  tab.finger_move(picture, 101, 60)
  tab.finger_up()
  expect throws(tab).size == 3 and dials(tab) == ["8.33 s", "28°", "61%"]
  expect tab.bounding_box(picture) == box
}

test "in any courtyard and window, the picture is in the same place before and after the news" {
  set_time_limit(120s)
  tab = open_phone(360, 740)
  are_all_solved = each(false, true)
  for puzzle in Puzzle.all {
    tab.store(:local, "progress", solved_save(if are_all_solved { Puzzle.all } else { [puzzle] }))
    tab.click(css(tab_of(puzzle)))
    var boxes = List<BoundingBox>()
    for (moment, is_fed) in [("0", false), ("599", true)] {
      tab.type("Moment", moment)
      expect tab.has_text(css(".goal"), "Fed at") == is_fed
      for across in [320, 360, 412, 568, 700, 1280] {
        tab.resize(across, 1400)
        boxes.push(tab.bounding_box(picture))
      }
    }

    expect boxes[..6] == boxes[6..]
  }
}

// These bring and remove awards, the good news, the message about damage, and lanes.
test "whatever another tab saves, the picture holds still under a finger" {
  set_time_limit(120s)
  (across, down) = each((320, 740), (768, 1300))
  tab = open_phone(across, down)
  tab.click("Hoist")
  saves: List<Text> = [`{}`, solved_save(Puzzle.all), `{"tapes":{"gate":7}}`, solved_save([:hoist])]
  for index, text in saves {
    tab.store(:local, "progress", text)
    tab.type("Moment", "599")
    if across > 320 { tab.scroll_by(picture, 0, 2000) }
    tab.finger_down(picture, 100, 100)
    box = tab.bounding_box(picture)
    for later in 1..saves.size {
      tab.store(:local, "progress", saves[(index + later) % saves.size])
      wait(200ms)
      expect (index, later, tab.bounding_box(picture)) == (index, later, box)
    }

    tab.finger_up()
  }
}

test "once the finger has lifted, the picture makes room for what has come above it" {
  tab = open_phone(360, 740)
  tab.click("Gate")
  box = tab.bounding_box(picture)
  tab.finger_down(picture, 100, 100)
  tab.store(:local, "progress", gate_is_damaged)
  expect tab.bounding_box(picture) == box
  tab.finger_up()
  notice = tab.bounding_box(css(".alert"))
  expect tab.bounding_box(css(".goal")).y > notice.y + notice.height
}
