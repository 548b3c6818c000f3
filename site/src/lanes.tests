import test_tabs { BrowserTab, css, role, wait }
import ./helpers {
  add_throw, counter, dials, full_tape, marks_of, open_game, open_phone, play_tape, ruler,
  store_tape, throws,
}
import ./rules/contact { Thing }
import ./rules/helpers as rules { hoist_throws }
import ./rules/puzzles { Puzzle }
import ./rules/tape { Throw, time_text }

with test_tabs

// The tick that an element stands at, going by the ruler. `share` says how far across it to look.
fn tick_under(tab: BrowserTab, target: Str, share: F64 = 0.5) -> F64 {
  (scale, box) = (tab.bounding_box(ruler), tab.bounding_box(target))
  ((box.x + box.width * share - scale.x) / scale.width * 600).round()
}

fn departure(tab: BrowserTab) -> Text { tab.texts(css(".departure"))[0] }

test "earlier throws keep their moment, angle and strength" {
  tab = open_game()
  add_throw(tab, 121, 12, 65)
  add_throw(tab, 1, -40, 99)
  add_throw(tab, 121, 80, 10)
  tab.click("Take back")
  tab.type("Angle", "3")
  expect throws(tab) == ["2.02 s · 12° · 65%", "0.02 s · -40° · 99%"]
}

// A level throw falls for 45 ticks before it lands.
test "the first contact is flagged at its place on the ruler" {
  tab = open_game()
  expect departure(tab).starts_with("The tape is blank.") and tab.count(css(".flag")) == 0
  add_throw(tab, 300, 0, 20)
  expect departure(tab) == "First departs from loop 0 at 5.75 s: Ball 1 hits the cobbles"
  expect tick_under(tab, css(".flag")) == 345.0

  landing = role(:img, "5.75 s: Ball 1 hits the cobbles (new)")
  expect tick_under(tab, landing) == 345.0
  tab.click(landing)
  expect counter(tab) == "5.75 s" and tick_under(tab, css(".playhead")) == 345.0
}

test "a newcomer that spoils a throw is named, and taking it back restores the timeline" {
  tab = open_game()
  add_throw(tab, 30, 12, 65)
  tab.click(css(".departure button"))
  before = tab.screen().cut_text("Loop 1").1

  add_throw(tab, 0, 55, 35)
  expect departure(tab) == "First departs from loop 1 at 0.67 s: Ball 2 hits ball 1"
  expect tab.texts(css(".flag")) == ["Ball 2 hits ball 1"]
  expect tab.count(role(:img, "0.67 s: Ball 2 hits ball 1 (new)")) == 2
  expect tab.count(role(:img, "1.17 s: Ball 1 hits the roll (spoiled)")) == 2

  tab.click("Take back")
  tab.click(css(".departure button"))
  expect before is not none and tab.screen().cut_text("Loop 1").1 == before
}

test "a throw that's too late to touch anything makes no departure" {
  tab = open_game()
  add_throw(tab, 30, 0, 20)
  add_throw(tab, 599, 45, 50)
  expect departure(tab) == "Every contact is the same as in loop 1."
  expect tab.count(css(".flag")) == 0
}

test "the ruler scrubs the tape, and the last lane moves the next throw" {
  tab = open_game()
  length = tab.bounding_box(ruler).width
  tab.point_at(ruler, length * 0.2, 8)
  tab.pointer_down()
  tab.point_at(ruler, length * 0.7, 8)
  tab.pointer_up()
  tab.point_at(ruler, length * 0.1, 8)
  expect counter(tab) == "7.00 s" and dials(tab)[0] == "0.50 s"

  tab.point_at(css(".next .track"), length * 0.3, 8)
  tab.pointer_down()
  expect counter(tab) == "3.00 s" and dials(tab)[0] == "3.00 s"
  tab.point_at(css(".next .track"), length + 50, 8)
  expect dials(tab)[0] == "9.98 s"
}

test "a finger picks a moment by tapping a lane or a mark, or by sliding along a lane" {
  tab = open_phone(360, 740)
  add_throw(tab, 540, 0, 20)
  tab.tap(ruler)
  expect counter(tab) == "5.00 s"
  tab.tap(css(".mark"))
  expect counter(tab) == "9.75 s"

  lane = css(".next .track")
  length = tab.bounding_box(lane).width
  tab.finger_down(lane, length * 0.1, 8)
  tab.finger_move(lane, length * 0.7, 20)
  expect dials(tab)[0] == "7.00 s"
  tab.finger_move(lane, length * 0.1, 20)
  expect dials(tab)[0] == "1.00 s"
  tab.finger_up()
}

test "the tape stays where it's paused, and plays on from there" {
  tab = open_game()
  tab.type("Moment", "120")
  wait(1s)
  expect counter(tab) == "2.00 s"
  tab.click("Play")
  wait(1.6s)
  tab.click("Pause")
  wait(1s)
  expect counter(tab).starts_with("3.")
}

test "each lane has its own ball's launch and contacts, and the next ball waits at its moment" {
  tab = open_game()
  add_throw(tab, 30, 12, 65)
  add_throw(tab, 540, 0, 20)
  tab.type("Moment", "100")
  tab.click(ruler)
  expect tick_under(tab, css("[aria-label='Ball 1'] .flight"), share: 0.0) == 30.0
  expect tick_under(tab, css("[aria-label='Ball 2'] .flight"), share: 0.0) == 540.0
  expect tick_under(tab, css(".cue")) == 100.0
  expect tab.count(css("[aria-label='Roll'] .mark-repeated")) == 4
  expect tab.count(css("[aria-label='Ball 1'] .mark-repeated")) == 6
  expect tick_under(tab, css("[aria-label='Ball 2'] .mark-added")) == 585.0
}

test "on a full tape, every lane has just its own contacts, each at its tick" {
  set_time_limit(120s)
  tab = open_game()
  store_tape(tab, full_tape)
  all_marks = marks_of(full_tape)
  for number in 0..=8 {
    (thing, name) = if number == 0 {
      (Thing.roll, "Roll")
    } else {
      (Thing.ball(number), "Ball {number}")
    }

    own = all_marks.filter(mark => mark.contact.mover == thing or mark.contact.other == thing)
    lane = "[aria-label='{name}']"
    expect own.size > 0 and tab.count(css("{lane} .mark")) == own.size
    for index, mark in own {
      shown = css("{lane} .mark-{mark.change.name}:nth-last-child({own.size - index})")
      expect tick_under(tab, shown) == F64(mark.contact.tick)
      expect tab.name_of(shown)
        == "{time_text(mark.contact.tick)}: {mark.contact.description()} ({mark.change.label})"
    }
  }
}

test "on a full tape, every launch is at its tick, and the flag is on the eighth ball's contact" {
  tab = open_game()
  store_tape(tab, full_tape)
  expect throws(tab) == full_tape.map(throw => throw.summary())
  for index, throw in full_tape {
    expect tick_under(tab, css("[aria-label='Ball {index + 1}'] .flight"), share: 0.0)
      == F64(throw.tick)
  }

  expect departure(tab) == "First departs from loop 7 at 6.83 s: Ball 8 hits ball 1"
  expect tab.texts(css(".flag")) == ["Ball 8 hits ball 1"]
  expect tick_under(tab, css(".flag")) == 410.0
}

fn names(tab: BrowserTab) -> List<Text> { tab.texts(css(".name b")) }

// Each bar's spoken name, which is its tooltip too, and the ticks that it's drawn between.
fn bars(tab: BrowserTab) -> List<Text> {
  var found = List<Text>()
  for lane in ["Gate", "Fountain", "Pigeon"] {
    all = ".lane[aria-label='{lane}'] .stretch"
    for index in 1..=tab.count(css(all)) {
      bar = css("{all}:nth-child({index})")
      words = tab.name_of(bar)
      expect tab.attribute(bar, "data-tip") == words
      expect tab.count(css("{all}.outline:nth-child({index})"))
        == (if words.ends_with("(last loop)") { 1 } else { 0 })
      found.push("{words}: {tick_under(tab, bar, share: 0.0)} {tick_under(tab, bar, share: 1.0)}")
    }
  }

  found
}

test "a courtyard has lanes for just the gate, fountain and pigeon that it has" {
  (puzzle, expected) = each(
    (Puzzle.pillar, "Pigeon"),
    (Puzzle.gate, "Gate Pigeon"),
    (Puzzle.bell, "Gate Pigeon"),
    (Puzzle.wall, "Gate Pigeon"),
    (Puzzle.fountain, "Fountain Pigeon"),
    (Puzzle.hoist, "Gate Fountain Pigeon"),
  )
  tab = open_game()
  tab.click(puzzle.title)
  expect names(tab).join(" ") == "{expected} Roll Ball 1" and tab.count(css(".stretch")) == 0
}

test "each bar is named and drawn over its stretch, and taking back brings back the earlier ones" {
  set_time_limit(120s)
  tab = open_game()
  play_tape(tab, :hoist, hoist_throws)
  earlier: List<Text> = [
    "The gate is open from 1.43 s to the end: 86 600",
    "The fountain is on from 3.70 s to 5.70 s: 222 342",
    "The pigeon is fed from 7.08 s to the end: 425 600",
  ]
  expect bars(tab) == earlier

  add_throw(tab, 205, 33, 77)
  expect bars(tab)
    == earlier[..2] + [
      "The pigeon is startled from 6.55 s to 7.38 s: 393 443",
      "The pigeon is fed from 7.38 s to the end: 443 600",
      "The pigeon is fed from 7.08 s to the end (last loop): 425 600",
    ]

  tab.click("Take back")
  expect bars(tab) == earlier
}

test "a lane may have only an outline" {
  tab = open_game()
  play_tape(tab, :pillar, [Throw(30, 12, 65), Throw(10, 47, 29)])
  expect bars(tab) == ["The pigeon is fed from 2.27 s to the end (last loop): 136 600"]
}

test "a bar and an outline of the same moments each show their own tooltip" {
  tab = open_game()
  play_tape(tab, :bell, [Throw(30, 24, 37), Throw(90, 36, 85), Throw(180, 33, 95)])
  tab.resize(1280, 800)
  for words in [
    "The gate is open from 2.12 s to 5.85 s",
    "The gate is open from 2.12 s to 4.43 s (last loop)",
  ] {
    tab.hover(role(:img, words))
    wait(1s)
    expect tab.texts(role(:tooltip)) == [words]
  }
}

// In the drawing, 20 is shut and 0 is wide open.
test "the gate's bar is as high as the gate" {
  tab = open_game()
  play_tape(tab, :gate, [Throw(150, 12, 62), Throw(30, 45, 31)])
  corners = tab.attribute(css(".stretch-open:first-child polygon"), "points") else ""
  expect corners.starts_with("0,20 0,19 1,19 1,18 2,18 ") and corners.contains(" 6,13 7,13 7,14 ")
  expect corners.ends_with(" 12,19 13,19 13,20")
}

test "pressing a bar's lane moves the playhead to the pointer, on a bar or off it" {
  tab = open_game()
  play_tape(tab, :hoist, hoist_throws)
  before = dials(tab)
  length = tab.bounding_box(ruler).width
  for lane in ["Gate", "Fountain", "Pigeon"] {
    for (share, time) in [(0.1, "1.00 s"), (0.5, "5.00 s"), (0.8, "8.00 s")] {
      tab.point_at(css(".lane[aria-label='{lane}'] .track"), length * share, 8)
      tab.pointer_down()
      tab.pointer_up()
      expect counter(tab) == time and dials(tab) == before
    }
  }
}
