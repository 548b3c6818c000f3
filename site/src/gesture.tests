import random
import test_tabs { BrowserTab, css, wait }
import ./helpers {
  add_throw, counter, dials, full_tape, open_game, open_phone, picture, picture_scale, play_tape,
  ruler, set_dials, store_tape, throws,
}
import ./rules/helpers as rules { hoist_throws }
import ./rules/tape { Throw }
import ./rules/vector { Vector }

with test_tabs

// The distances are from the thrower's hand.
fn point(tab: BrowserTab, right: F64, up: F64) {
  tab.point_at(picture, (92 + right) * picture_scale(tab), (268 - up) * picture_scale(tab))
}

// The place is in pixels from the picture's left and top.
fn press_at(tab: BrowserTab, x: F64, y: F64) {
  tab.point_at(picture, x, y)
  tab.pointer_down()
}

fn start_drag(tab: BrowserTab) {
  point(tab, 50, 0)
  tab.pointer_down()
  point(tab, 140, 105)
}

test "a drag stops the tape at the throw's moment, and letting go adds it" {
  tab = open_game()
  start_drag(tab)
  expect counter(tab) == "0.50 s" and throws(tab).is_empty()
  tab.pointer_up()
  point(tab, 300, 0)
  expect throws(tab) == ["0.50 s · 37° · 50%"]
  expect dials(tab) == ["1.50 s", "37°", "50%"]
}

test "a drag on a paused tape throws at the moment that's showing" {
  tab = open_game()
  tab.click(ruler)
  start_drag(tab)
  tab.pointer_up()
  expect throws(tab) == ["5.00 s · 37° · 50%"]
}

test "a click aims without throwing" {
  tab = open_game()
  point(tab, 210, 0)
  tab.pointer_down()
  tab.pointer_up()
  expect dials(tab) == ["0.50 s", "0°", "60%"] and throws(tab).is_empty()
}

test "a mouse aims finely without throwing, and throws once it has been 8 pixels away" {
  tab = open_game()
  press_at(tab, 200, 150)
  expect dials(tab) == ["0.50 s", "15°", "58%"]
  tab.point_at(picture, 200, 155)
  expect dials(tab) == ["0.50 s", "13°", "57%"]
  tab.pointer_up()
  expect throws(tab).is_empty()

  press_at(tab, 200, 150)
  tab.point_at(picture, 200, 160)
  tab.point_at(picture, 200, 150)
  tab.pointer_up()
  expect throws(tab) == ["0.50 s · 15° · 58%"]
}

test "a drag on a full tape neither pauses it nor saves anything" {
  tab = open_game()
  store_tape(tab, full_tape)
  saved = tab.stored(:local, "progress")
  press_at(tab, 200, 150)
  expect tab.is_visible("Pause")
  tab.point_at(picture, 260, 100)
  expect tab.is_visible("Pause")
  tab.pointer_up()
  expect tab.is_visible("Pause") and tab.stored(:local, "progress") == saved
}

test "a touch that's interrupted adds nothing, and puts the dials back" {
  tab = open_game()
  tab.finger_down(picture, 200, 200)
  tab.finger_move(picture, 300, 100)
  tab.cancel_touch()
  expect dials(tab) == ["0.50 s", "35°", "40%"] and throws(tab).is_empty()
}

test "a second finger gives up the first one's drag, and the next drag throws as usual" {
  tab = open_phone(360, 740)
  tab.finger_down(picture, 60, 60)
  tab.finger_move(picture, 108, 96)
  tab.finger_down(picture, 250, 100, finger: 2)
  tab.finger_up(finger: 2)
  tab.finger_move(picture, 140, 80)
  tab.finger_up()
  expect throws(tab).is_empty() and dials(tab) == ["0.50 s", "35°", "40%"]

  tab.finger_down(picture, 60, 60)
  tab.finger_move(picture, 108, 96)
  tab.finger_up()
  expect throws(tab) == ["0.50 s · 0° · 60%"]
}

test "Escape gives up a drag" {
  tab = open_game()
  start_drag(tab)
  tab.press("escape")
  point(tab, 200, 20)
  tab.pointer_up()
  expect dials(tab) == ["0.50 s", "35°", "40%"] and throws(tab).is_empty()
}

test "giving up a drag leaves the tape where it was paused, or lets it play on" {
  tab = open_game()
  start_drag(tab)
  tab.press("escape")
  tab.pointer_up()
  expect tab.is_visible("Pause")

  tab.click(ruler)
  start_drag(tab)
  tab.press("escape")
  tab.pointer_up()
  start_drag(tab)
  tab.pointer_up()
  expect throws(tab) == ["5.00 s · 37° · 50%"]
}

test "a throw that's added by its key during a drag isn't added again" {
  tab = open_game()
  start_drag(tab)
  tab.press("t")
  tab.pointer_up()
  expect throws(tab) == ["0.50 s · 37° · 50%"]
}

test "another tab ends a drag by changing this tape, but not by changing another" {
  (first, second) = (open_game(), open_game())
  press_at(first, 200, 150)
  first.point_at(picture, 260, 100)
  add_throw(second, 60, 1, 20)
  first.point_at(picture, 300, 200)
  first.pointer_up()
  expect throws(first) == ["1.00 s · 1° · 20%"] and dials(first) == ["0.50 s", "24°", "88%"]

  press_at(first, 200, 150)
  first.point_at(picture, 260, 100)
  play_tape(second, :gate, [Throw(30, 45, 31)])
  first.pointer_up()
  expect throws(first) == ["1.00 s · 1° · 20%", "0.50 s · 24° · 88%"]
}

test "a tap aims where it landed and adds nothing, whichever way the finger slips" {
  tab = open_phone(360, 740)
  for degrees in 0..360 by 45 {
    set_dials(tab, 30, 0, 10)
    slip = Vector.at_angle(F64(degrees)) * 6.5
    tab.finger_down(picture, 100, 60)
    tab.finger_move(picture, 100 + slip.x, 60 + slip.y)
    tab.finger_up()
    expect (degrees, dials(tab)) == (degrees, ["0.50 s", "28°", "61%"]) and throws(tab).is_empty()
  }
}

test "a mouse that hasn't moved adds nothing, even if the page scrolls under it" {
  tab = open_game()
  tab.resize(700, 600)
  tab.point_at(picture, 300, 150)
  tab.pointer_down()
  before = tab.bounding_box(picture)
  tab.press("pagedown")
  wait(1s)
  scrolled = before.y - tab.bounding_box(picture).y
  expect scrolled > 8
  tab.point_at(picture, 301, 150 + scrolled)
  tab.pointer_up()
  expect throws(tab).is_empty()
}

test "a pinch adds nothing, and leaves a throw that was taken back on the dials" {
  tab = open_phone(360, 740)
  play_tape(tab, :hoist, hoist_throws)
  tab.click("Take back")
  wait(1s)
  saved = tab.stored(:local, "progress")
  tab.finger_down(picture, 172 - 15, 97)
  tab.finger_down(picture, 172 + 15, 97, finger: 2)
  tab.finger_move(picture, 172 - 70, 97)
  tab.finger_move(picture, 172 + 70, 97, finger: 2)
  tab.finger_up()
  tab.finger_up(finger: 2)
  expect throws(tab).size == 2 and tab.stored(:local, "progress") == saved
  expect dials(tab) == ["3.33 s", "54°", "66%"] and tab.is_visible("Pause")
}

// A touch lasts until every finger has lifted. Each of three fingers lands, moves and lifts at
// random.
test "a touch throws just if it's one finger's drag, and with more fingers it changes nothing" {
  set_time_limit(120s)
  var rng = random.new(each(1, 2))
  tab = open_phone(360, 740)
  for _ in 0..12 {
    tab.tap(ruler)
    (before, count) = (dials(tab), throws(tab).size)
    var down = List<Int>(), landed = 0, steps = 0, has_moved = false
    while landed == 0 or not down.is_empty() {
      finger = if steps < 8 { 1 + rng.below(3) } else { down[0] }

      // No two steps are at the same height, so each move is far enough to be a drag.
      (x, y) = (F64(finger * 80 + rng.below(40)), F64(20 + steps * 12))
      if not down.has(finger) {
        tab.finger_down(picture, x, y, finger: finger)
        down.push(finger)
        landed += 1
      } else if steps < 8 and rng.chance(0.5) {
        tab.finger_move(picture, x, y, finger: finger)
        has_moved = true
      } else {
        tab.finger_up(finger: finger)
        down.retain(other => other != finger)
      }

      steps += 1
      if landed > 1 { expect dials(tab) == before and counter(tab) == "5.00 s" }
    }

    expect throws(tab).size == count + (if landed == 1 and has_moved { 1 } else { 0 })
  }
}

test "after a second finger, nothing aims until every finger has lifted, even one that's elsewhere" {
  tab = open_phone(360, 740)
  tab.finger_down(picture, 60, 60)
  tab.finger_down(picture, 250, 100, finger: 2)
  tab.finger_down(css("h1"), 20, 10, finger: 3)
  tab.finger_up()
  tab.finger_up(finger: 2)
  tab.finger_down(picture, 100, 60)
  tab.finger_up()
  tab.point_at(picture, 100, 60)
  tab.pointer_down()
  tab.pointer_up()
  expect dials(tab) == ["0.50 s", "35°", "40%"] and tab.is_visible("Pause")
  tab.finger_up(finger: 3)
  tab.finger_down(picture, 100, 60)
  expect dials(tab) == ["0.50 s", "28°", "61%"]
}

test "a pinch with only one finger on the picture adds nothing, wherever the other is" {
  set_time_limit(120s)
  tab = open_phone(360, 900)
  for other in [css(".goal"), css("[aria-label='Angle']"), css(".buttons .primary"), ruler] {
    for is_first in [true, false] {
      if is_first { tab.finger_down(picture, 170, 150) }
      tab.finger_down(other, 30, 8, finger: 2)
      if not is_first { tab.finger_down(picture, 170, 150) }
      tab.finger_move(picture, 220, 40)
      tab.finger_up()
      tab.finger_up(finger: 2)
      expect (other, is_first, throws(tab)) == (other, is_first, [])
    }
  }
}

test "a finger that comes and goes off the picture leaves a drag alone" {
  tab = open_phone(360, 740)
  tab.finger_down(picture, 60, 60)
  tab.finger_move(picture, 108, 96)
  tab.finger_down(css("h1"), 20, 10, finger: 2)
  tab.finger_up(finger: 2)
  tab.finger_up()
  expect throws(tab) == ["0.50 s · 0° · 60%"]
}
