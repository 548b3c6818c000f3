import json
import test_tabs { BrowserTab, css, open_blank_tab, role, wait }
import ./rules/helpers { tape_of }
import ./rules/progress { Progress }
import ./rules/puzzles { Puzzle }
import ./rules/recording { Recording, record }
import ./rules/tape { Throw }
import ./rules/timeline { Mark, marks }

pub const picture = css("#courtyard")
pub const save_notice = "Your changes couldn't be saved on this device."

// Few frames a second keep the tests quick.
pub fn open_game() -> BrowserTab {
  tab = open_blank_tab()
  tab.set_frame_rate(5)
  tab.visit("/")
  tab
}

pub fn open_phone(width: Int, height: Int) -> BrowserTab {
  tab = open_blank_tab()
  tab.add_touch_screen()
  tab.set_frame_rate(5)
  tab.resize(width, height)
  tab.visit("/")
  tab
}

// The color that's painted over the backdrop at a point, which is in the courtyard's units.
pub fn color_at(tab: BrowserTab, x: F64, y: F64) -> Text {
  wait(200ms)
  scale = tab.bounding_box(picture).width / 960
  color = tab.color_at(picture, x * scale, y * scale)
  if color.a == 0 { "clear" } else { "#{color.r.hex(2)}{color.g.hex(2)}{color.b.hex(2)}" }
}

pub fn set_dials(tab: BrowserTab, tick: Int, angle: Int, strength: Int) {
  tab.type("Moment", "{tick}")
  tab.type("Angle", "{angle}")
  tab.type("Strength", "{strength}")
}

pub fn add_throw(tab: BrowserTab, tick: Int, angle: Int, strength: Int) {
  set_dials(tab, tick, angle, strength)
  tab.click("Add throw")
}

pub fn dials(tab: BrowserTab) -> List<Text> { tab.texts(css(".reading")) }
pub fn throws(tab: BrowserTab) -> List<Text> { tab.texts(css(".throw")) }
pub fn lines(tab: BrowserTab) -> List<Text> { tab.texts(css(".changes li")) }
pub fn rows(tab: BrowserTab) -> List<Text> { tab.texts(css("tbody tr:has(button)")) }
pub fn showing(tab: BrowserTab) -> List<Text> { tab.texts(css(".showing span")) }
pub fn counter(tab: BrowserTab) -> Text { tab.texts(role(:timer))[0] }

pub fn tab_of(puzzle: Puzzle) -> Text { "[role=tab]:nth-of-type({Int(puzzle) + 1})" }

pub fn award(tab: BrowserTab, puzzle: Puzzle) -> Text {
  badge = css("{tab_of(puzzle)} .award")
  if tab.count(badge) == 0 { "none" } else { tab.name_of(badge) }
}

// In the first courtyard every one of these balls makes contacts, and the last spoils a win.
pub const full_tape: List<Throw> = [
  Throw(400, 12, 65),
  Throw(440, 0, 20),
  Throw(455, -30, 60),
  Throw(480, -80, 10),
  Throw(500, 10, 90),
  Throw(520, -10, 50),
  Throw(545, 0, 30),
  Throw(370, 55, 35),
]

pub fn open_game_with(made: [Throw]) -> BrowserTab {
  tab = open_game()
  tab.store(:local, "progress", `{"tapes":{"pillar":` + json.encode(tape_of(made)) + "}}")
  tab
}

// A save in which these courtyards have just been solved in par.
pub fn solved_save(puzzles: [Puzzle]) -> Text {
  var progress = Progress()
  for puzzle in puzzles {
    for throw in puzzle.solution() { _ = progress.add(puzzle, throw) }
  }

  json.encode(progress)
}

pub fn open_courtyard(puzzle: Puzzle, made: [Throw]) -> BrowserTab {
  tab = open_game()
  tab.click(puzzle.title)
  for throw in made { add_throw(tab, throw.tick, throw.angle, throw.strength) }
  tab
}

// The third ball rings the bell, and so the fountain lifts the roll over the wall to the pigeon.
pub fn open_hoist() -> BrowserTab {
  open_courtyard(:hoist, [Throw(30, 45, 19), Throw(180, 24, 43), Throw(200, 54, 66)])
}

// These two give what the rules work out, which is what the page has to show.
pub fn loop_of(made: [Throw]) -> Recording { record(Puzzle.pillar.courtyard(), tape_of(made)) }

pub fn marks_of(made: [Throw]) -> List<Mark> {
  marks(loop_of(made[..made.size - 1]).contacts, loop_of(made).contacts)
}
