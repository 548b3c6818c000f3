// What the page tests share. A test opens the game, and then may store a tape or play one.
import json
import test_tabs { BrowserTab, TestColor, css, open_blank_tab, role, wait }
import ./rules/helpers { both_loops, tape_of }
import ./rules/marks { Mark, marks_for }
import ./rules/progress { Progress, read_whole }
import ./rules/puzzles { Puzzle }
import ./rules/tape { Throw }
import ./rules/vector { Vector }

pub const picture = css("#courtyard")
pub const ruler = css(".ruler .track")
pub const failure_words = "Your changes couldn't be saved on this device."

// In the first courtyard every one of these balls makes contacts, and the last spoils a win.
pub const full_tape: List<Throw> = [
  Throw(400, 12, 65),
  Throw(440, 0, 20),
  Throw(455, -30, 60),
  Throw(480, -80, 10),
  Throw(500, 10, 90),
  Throw(520, -10, 50),
  Throw(545, 0, 30),
  Throw(370, 55, 35),
]

// Gate's second throw is at a tick that the loop doesn't have. All else is sound.
pub const gate_is_damaged = """
  \{"tapes": \{"pillar": \{"throws": [\{"tick": 30, "angle": 12, "strength": 65}]},
    "gate": \{"throws": [\{"tick": 30, "angle": 45, "strength": 31},
      \{"tick": 600, "angle": 12, "strength": 62}]}},
    "fewest_throws": \{"pillar": 1, "gate": 2}}
  """

// `stored` is a saved text that's there before the page loads.
pub fn open_game(stored: Str? = none) -> BrowserTab {
  tab = open_blank_tab()
  if stored is some(text) { tab.store(:local, "progress", text) }
  load(tab)
  tab
}

pub fn open_phone(width: Int, height: Int) -> BrowserTab {
  tab = open_blank_tab()
  tab.add_touch_screen()
  tab.resize(width, height)
  load(tab)
  tab
}

// Few frames a second keep the tests quick.
fn load(tab: BrowserTab) {
  tab.set_frame_rate(5)
  tab.visit("/")
}

// Puts Pillar's tape straight into storage, which is quick, earns no score and turns no dial.
pub fn store_tape(tab: BrowserTab, made: [Throw]) {
  tab.store(:local, "progress", `{"tapes":{"pillar":` + json.encode(tape_of(made)) + "}}")
}

// Goes to a courtyard and adds each throw with the dials, as a player would.
pub fn play_tape(tab: BrowserTab, puzzle: Puzzle, made: [Throw]) {
  tab.click(css(tab_of(puzzle)))
  for throw in made { add_throw(tab, throw.tick, throw.angle, throw.strength) }
}

pub fn add_throw(tab: BrowserTab, tick: Int, angle: Int, strength: Int) {
  set_dials(tab, tick, angle, strength)
  tab.click("Add throw")
}

pub fn set_dials(tab: BrowserTab, tick: Int, angle: Int, strength: Int) {
  tab.type("Moment", "{tick}")
  tab.type("Angle", "{angle}")
  tab.type("Strength", "{strength}")
}

// A save in which these courtyards have just been solved in par.
pub fn solved_save(puzzles: [Puzzle]) -> Text {
  var progress = Progress()
  for puzzle in puzzles {
    for throw in puzzle.solution() { _ = progress.add(puzzle, throw) }
  }

  json.encode(progress)
}

pub fn saved_progress(tab: BrowserTab) -> Progress {
  read_whole(tab.stored(:local, "progress") else `{}`) else panic("it's damaged")
}

pub fn dials(tab: BrowserTab) -> List<Text> { tab.texts(css(".reading")) }
pub fn throws(tab: BrowserTab) -> List<Text> { tab.texts(css(".throw")) }
pub fn lines(tab: BrowserTab) -> List<Text> { tab.texts(css(".changes li")) }
pub fn rows(tab: BrowserTab) -> List<Text> { tab.texts(css("tbody tr:has(button)")) }
pub fn showing(tab: BrowserTab) -> List<Text> { tab.texts(css(".showing span")) }
pub fn messages(tab: BrowserTab) -> List<Text> { tab.texts(css(".alert p")) }
pub fn counter(tab: BrowserTab) -> Text { tab.texts(role(:timer))[0] }

pub fn tab_of(puzzle: Puzzle) -> Text { "[role=tab]:nth-of-type({Int(puzzle) + 1})" }

pub fn award(tab: BrowserTab, puzzle: Puzzle) -> Text {
  badge = css("{tab_of(puzzle)} .award")
  if tab.count(badge) == 0 { "none" } else { tab.name_of(badge) }
}

// How many of the screen's pixels there are to one of the courtyard's units.
pub fn picture_scale(tab: BrowserTab) -> F64 { tab.bounding_box(picture).width / 960 }

// The colors that are painted over the backdrop at these points, which are in the courtyard's
// units.
pub fn colors_at(tab: BrowserTab, points: [Vector]) -> List<TestColor> {
  wait(200ms)
  scale = picture_scale(tab)
  points.map(point => tab.color_at(picture, point.x * scale, point.y * scale))
}

pub fn color_at(tab: BrowserTab, x: F64, y: F64) -> Text {
  color = colors_at(tab, [Vector(x, y)])[0]
  if color.a == 0 { "clear" } else { "#{color.r.hex(2)}{color.g.hex(2)}{color.b.hex(2)}" }
}

// The marks that the rules work out for Pillar, which are what the page has to show.
pub fn marks_of(made: [Throw]) -> List<Mark> {
  (last_loop, this_loop) = both_loops(:pillar, tape_of(made))
  marks_for(last_loop.contacts, this_loop.contacts)
}
