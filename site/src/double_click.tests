import test_tabs { BrowserTab, css, wait }
import ./helpers {
  dials, full_tape, gate_is_damaged, messages, open_game, open_phone, play_tape, store_tape, throws,
}
import ./rules/helpers as rules { hoist_throws }
import ./rules/tape { Throw, time_text }

with test_tabs

const take_back = css(".buttons button", text: "Take back")

// On a phone this tall, Take back is still in reach at the end of a page that has three throws.
const phone_height = 930

// The tape has lost just its newest throw, which is on the dials, and it's playing again.
fn expect_newest_taken_back(tab: BrowserTab, made: [Throw]) {
  newest = made[made.size - 1]
  expect throws(tab) == made[..made.size - 1].map(throw => throw.summary())
  expect dials(tab) == [time_text(newest.tick), "{newest.angle}°", "{newest.strength}%"]
  expect ["Moment", "Angle", "Strength"].map(dial => tab.value(dial))
    == ["{newest.tick}", "{newest.angle}", "{newest.strength}"]
  expect tab.is_visible("Pause")
}

test "a double click adds one throw" {
  tab = open_game()
  tab.double_click("Add throw")
  tab.click("Take back")
  expect tab.is_disabled("Take back")
}

test "a double click takes back one throw, and two presses of Z take back two" {
  tab = open_game()
  play_tape(tab, :hoist, hoist_throws[..2] + [Throw(200, 54, 65)])
  tab.double_click("Take back")
  expect throws(tab) == ["0.50 s · 45° · 19%", "3.00 s · 24° · 43%"]
  expect dials(tab) == ["3.33 s", "54°", "65%"]
  tab.press("z")
  tab.press("z")
  expect throws(tab).is_empty() and dials(tab) == ["0.50 s", "45°", "19%"]
}

test "a double click on a full tape's Take back leaves the dials at the newest throw" {
  tab = open_game()
  store_tape(tab, full_tape)
  tab.resize(1280, 800)
  tab.double_click("Take back")
  expect throws(tab).size == 7 and dials(tab) == ["6.17 s", "55°", "35%"]
}

// A page that's scrolled to its end moves when it loses a lane.
test "in any window, a double click anywhere on Take back does what one click does" {
  set_time_limit(120s)
  (width, height) = each((1280, 800), (768, 1024), (360, phone_height))
  tab = open_game()
  store_tape(tab, full_tape)
  tab.resize(width, height)
  for count in reverse 1..=full_tape.size {
    tab.scroll_by(take_back, 0, 2000)
    box = tab.bounding_box(take_back)
    tab.point_at(
      take_back,
      box.width * F64(count) / 9,
      [box.height / 2, 1.0, box.height - 1][count % 3],
    )
    tab.double_click(take_back)
    expect_newest_taken_back(tab, full_tape[..count])
    wait(1s)
  }
}

test "a double click on Take back is still one click when the message goes and the page moves" {
  tab = open_game(stored: gate_is_damaged)
  tab.resize(1280, 800)
  tab.double_click("Take back")
  expect messages(tab).is_empty() and throws(tab).is_empty()
  expect dials(tab) == ["0.50 s", "12°", "65%"]
}

test "a double tap on Take back doesn't move a dial that slides under the finger" {
  tab = open_phone(360, phone_height)
  play_tape(tab, :pillar, full_tape[..3])
  tab.scroll_by(take_back, 0, 2000)
  wait(1s)
  button = tab.bounding_box(take_back)
  expect button.y + button.height / 2 > 0
  for _ in 0..2 {
    page = tab.bounding_box(css("main"))
    tab.finger_down(css("main"), button.x + 10 - page.x, button.y + button.height / 2 - page.y)
    tab.finger_up()
  }

  expect tab.bounding_box("Strength").overlaps(button)
  expect_newest_taken_back(tab, full_tape[..3])
}

test "two separate clicks in one place take back two throws, from any tape" {
  made = full_tape[..each(2, 7, 8)]
  tab = open_game()
  store_tape(tab, made)
  tab.resize(1280, 800)
  tab.hover(take_back)
  for count in [made.size, made.size - 1] {
    tab.pointer_down()
    tab.pointer_up()
    expect_newest_taken_back(tab, made[..count])
    wait(1s)
  }
}

// The dials may have the only copy of a throw that was taken back.
test "a double click that closes a dialog doesn't aim at the picture behind it" {
  tab = open_game()
  store_tape(tab, full_tape)
  tab.resize(1280, 800)
  tab.click(take_back)
  (opener, closer) = each(("Erase the tape", "Cancel"), ("How to play", "Close"))
  tab.click(opener)
  wait(1s)
  tab.double_click(closer)
  expect_newest_taken_back(tab, full_tape)
}

test "a later click in a closed dialog's place does aim" {
  tab = open_game()
  store_tape(tab, full_tape[..1])
  tab.resize(1280, 800)
  tab.click("Erase the tape")
  tab.click("Cancel")
  wait(600ms)
  tab.pointer_down()
  tab.pointer_up()
  expect dials(tab)[2] == "100%"
}
