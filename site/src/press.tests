// A press on a dial or a lane that's given up. gesture.tests has those on the picture.
import test_tabs { css }
import ./helpers { add_throw, counter, dials, open_phone, ruler, set_dials, throws }

with test_tabs

test "a swipe that scrolls a phone changes nothing, wherever it starts outside the picture" {
  set_time_limit(120s)
  tab = open_phone(360, 740)
  add_throw(tab, 540, 0, 20)
  set_dials(tab, 77, -12, 63)
  for target in [
    css(".goal"),
    css("[aria-label='Moment']"),
    css("[aria-label='Angle']"),
    css("[aria-label='Strength']"),
    css(".buttons .primary"),
    css(".departure button"),
    css(".timeline label"),
    ruler,
    css("[aria-label='Pigeon'] .track"),
    css("[aria-label='Roll'] .track"),
    css("[aria-label='Ball 1'] .track"),
    css(".mark"),
    css(".next .track"),
    css("tbody button"),
  ] {
    box = tab.bounding_box(target)

    // No thumb goes quite straight.
    tab.finger_down(target, box.width / 2, box.height / 2)
    tab.finger_move(target, box.width / 2 + 20, -100)
    tab.finger_up()
    expect (target, counter(tab), dials(tab)) == (target, "1.28 s", ["1.28 s", "-12°", "63%"])
    expect ["Moment", "Angle", "Strength"].map(dial => tab.value(dial)) == ["77", "-12", "63"]
    expect throws(tab).size == 1 and not tab.is_checked("Hide bounces")
  }
}

test "scrolling a phone by the last lane doesn't move a throw that was taken back" {
  tab = open_phone(360, 740)
  add_throw(tab, 77, -12, 63)
  tab.click("Take back")
  tab.finger_down(css(".next .track"), 250, 10)
  tab.finger_move(css(".next .track"), 250, -150)
  tab.finger_up()
  expect dials(tab) == ["1.28 s", "-12°", "63%"]
}

test "a touch that's canceled on a dial or a lane puts the dials back, and the tape plays on" {
  tab = open_phone(360, 740)
  tab.finger_down("Angle", 12, tab.bounding_box("Angle").height / 2)
  expect dials(tab)[1] != "35°" and tab.is_visible("Play")
  tab.cancel_touch()
  expect dials(tab) == ["0.50 s", "35°", "40%"] and tab.is_visible("Pause")

  lane = css(".next .track")
  tab.finger_down(lane, tab.bounding_box(lane).width * 0.7, 8)
  expect dials(tab)[0] == "7.00 s" and tab.is_visible("Play")
  tab.cancel_touch()
  expect dials(tab) == ["0.50 s", "35°", "40%"] and tab.is_visible("Pause")
}
