import test_tabs { BrowserTab, css, open_tab, role, wait }
import ./helpers {
  add_throw, color_at, counter, dials, lines, open_game, open_phone, play_tape, rows, showing,
}
import ./rules/helpers as rules { hoist_throws }
import ./rules/tape { Throw }

with test_tabs

const switch = role(:switch, "Hide bounces")

fn hidden(tab: BrowserTab) -> List<Text> { tab.texts(css(".contacts .bounces")) }
fn tallies(tab: BrowserTab) -> Text { tab.texts(css(".tally")).join(" ") }

// The spoken name of each mark or bar in a lane.
fn names_in(tab: BrowserTab, lane: Str) -> List<Text> {
  all = ".lane[aria-label='{lane}'] [role=img]"
  count = tab.count(css(all))
  List.filled_by(count, index => tab.name_of(css("{all}:nth-last-child({count - index})")))
}

test "a winning throw keeps its four hits, through adding a throw and taking it back" {
  set_time_limit(120s)
  tab = open_game()
  play_tape(tab, :pillar, [Throw(30, 12, 65)])
  expect rows(tab).size == 9 and hidden(tab) == [] and not tab.is_checked(switch)

  tab.click(switch)
  expect hidden(tab) == ["5 bounces hidden"]
  expect rows(tab) == [
    "1.17 s Ball 1 hits the roll new",
    "1.98 s The roll hits the far wall new",
    "2.00 s The roll hits the cobbles new",
    "2.27 s The roll reaches the pigeon new",
  ]
  expect names_in(tab, "Ball 1") == ["1.17 s: Ball 1 hits the roll (new)"]
  expect names_in(tab, "Roll").size == 4
  before = (rows(tab), names_in(tab, "Ball 1"), names_in(tab, "Roll"))

  add_throw(tab, 10, 47, 29)
  expect tab.is_checked(switch) and rows(tab).size == 7 and hidden(tab) == ["16 bounces hidden"]
  expect tallies(tab) == "● 0 repeated ◆ 3 new ✕ 4 spoiled"

  tab.click("Take back")
  expect (rows(tab), names_in(tab, "Ball 1"), names_in(tab, "Roll")) == before
}

test "hits on the hoist stay, and so do the lines and the bars" {
  set_time_limit(120s)
  tab = open_game()
  play_tape(tab, :hoist, hoist_throws)
  all_lines = lines(tab)
  bars = ["Gate", "Fountain", "Pigeon"].flat_map(lane => names_in(tab, lane))
  expect all_lines.size == 5 and bars.size == 3

  tab.click(switch)
  expect rows(tab).size == 20 and hidden(tab) == ["11 bounces hidden"]
  expect tallies(tab) == "● 7 repeated ◆ 6 new ✕ 7 spoiled"
  expect names_in(tab, "Ball 3").map(name => name[..6]) == ["3.70 s", "7.27 s"]
  expect rows(tab).count(row => row.contains("Ball 2 hits the hoist")) == 3
  expect lines(tab) == all_lines
  expect ["Gate", "Fountain", "Pigeon"].flat_map(lane => names_in(tab, lane)) == bars
}

test "a line narrows what's left, and neither the switch nor Show all undoes the other" {
  set_time_limit(120s)
  line = "5.28 s: The roll changes ball 2"
  tab = open_game()
  play_tape(tab, :hoist, hoist_throws)
  tab.click(switch)
  (left, before) = (rows(tab), dials(tab))
  tab.click(line)
  expect showing(tab) == ["Showing 6 of 20"] and hidden(tab) == ["11 bounces hidden"]
  expect rows(tab) == left.filter(row => row.contains("all 2"))

  tab.click(switch)
  wait(1s)
  expect tab.texts(css(".changes [aria-current=true]")) == [line]
  expect counter(tab) == "5.28 s" and tab.is_visible("Play") and dials(tab) == before
  expect showing(tab) == ["Showing 12 of 31"] and hidden(tab) == []

  tab.click(switch)
  tab.click("Show all")
  expect tab.is_checked(switch) and showing(tab) == [] and rows(tab) == left and left.size == 20
}

test "the switch lasts through changing courtyard, but not through a reload" {
  set_time_limit(120s)
  tab = open_game()
  tab.click(switch)
  tab.click("Gate")
  add_throw(tab, 30, 45, 31)
  expect rows(tab).size == 3 and hidden(tab) == ["0 bounces hidden"]
  expect rows(tab).any(row => row.contains("Ball 1 hits the basket's side"))

  add_throw(tab, 150, 12, 62)
  expect rows(tab).size == 5 and hidden(tab) == ["4 bounces hidden"]

  tab.reload()
  expect not tab.is_checked(switch) and rows(tab).size == 9 and hidden(tab) == []
}

test "the keyboard works the switch while the tape plays on, and nothing is saved" {
  tab = open_game()
  play_tape(tab, :wall, [Throw(30, 45, 22), Throw(150, 12, 78)])
  saved = tab.stored(:local, "progress")
  wait(3s)
  before = counter(tab)
  tab.press_in(switch, "space")
  expect counter(tab) == before and tab.is_focused(switch)
  wait(1s)
  expect counter(tab) > before and tab.is_visible("Pause")
  expect rows(tab).size == 6 and hidden(tab) == ["6 bounces hidden"]
  expect rows(tab).has("3.57 s Ball 2 hits the awning new")
  expect saved is not none and tab.stored(:local, "progress") == saved

  // The game's own keys still work while it has the focus.
  tab.press("p")
  expect tab.is_visible("Play")
}

test "a finger works the switch by its words too, and one bounce is singular" {
  tab = open_phone(360, 740)
  add_throw(tab, 540, 0, 20)
  tab.tap(switch)
  expect hidden(tab) == ["1 bounce hidden"]
  tab.finger_down(css(".timeline label"), 90, 12)
  tab.finger_up()
  expect not tab.is_checked(switch)
}

test "the switch lasts through erasing, and belongs to its own tab" {
  (first, second) = (open_game(), open_game())
  first.click(switch)
  add_throw(second, 30, 12, 65)
  expect rows(first).size == 4 and rows(second).size == 9 and not second.is_checked(switch)

  first.click("Erase the tape")
  first.click("Erase")
  expect first.is_checked(switch) and hidden(first) == ["0 bounces hidden"]
}

test "the rows that are left begin in view, however far the list was scrolled" {
  tab = open_game()
  play_tape(tab, :hoist, hoist_throws)
  tab.resize(1280, 800)
  tab.scroll_by(css(".rows"), 0, 2000)
  tab.click(switch)
  wait(200ms)
  expect tab.bounding_box(rows(tab)[0][..6]).y >= tab.bounding_box(css(".rows")).y + 20
}

test "the flag stays on a first difference that's a bounce, and no other row is taken for it" {
  tab = open_game()
  play_tape(tab, :pillar, [Throw(30, 12, 65), Throw(540, 0, 20)])
  flag = tab.bounding_box(css(".flag"))
  expect tab.texts(css(".first-departure")) == ["Ball 2 hits the cobbles"]

  tab.click(switch)
  expect tab.bounding_box(css(".flag")) == flag
  expect tab.texts(css(".flag")) == ["Ball 2 hits the cobbles"]
  expect rows(tab).size == 4 and hidden(tab) == ["6 bounces hidden"]
  expect tab.count(css(".first-departure")) == 0 and names_in(tab, "Ball 2") == []

  tab.click("First departs from loop 1 at 9.75 s: Ball 2 hits the cobbles")
  expect counter(tab) == "9.75 s"
}

test "an empty list says that nothing was touched only if nothing was" {
  tab = open_game()
  tab.click(switch)
  expect tab.texts(css(".table-message")) == ["Nothing has touched anything yet."]
  add_throw(tab, 300, 0, 20)
  expect tab.texts(css(".table-message")) == ["There are only bounces so far."]

  tab.click("Gate")
  add_throw(tab, 30, 45, 31)
  tab.click("1.55 s: The basket changes the gate")
  expect tab.texts(css(".table-message")) == ["Nothing makes contact with the gate in either loop."]
}

test "a hidden bounce is still ringed in the picture" {
  tab = open_game()
  play_tape(tab, :pillar, [Throw(300, 0, 20)])
  tab.click(switch)
  tab.click(css(".departure button"))
  expect color_at(tab, 221 + 26, 481) == "#ffc65c"
}

test "a game that's played with the switch on saves the same, and looks the same once it's off" {
  set_time_limit(120s)
  (plain, switched) = (open_game(), open_tab("/", browser: "another"))
  switched.set_frame_rate(5)
  switched.click(switch)
  for tab in [plain, switched] {
    add_throw(tab, 30, 12, 65)
    add_throw(tab, 10, 47, 29)
    tab.click(css(".departure button"))
  }

  expect plain.stored(:local, "progress") is not none
  expect switched.stored(:local, "progress") == plain.stored(:local, "progress")
  expect switched.count(role(:img, "solved in par")) == 1 and rows(switched) != rows(plain)
  switched.click(switch)
  expect switched.screen() == plain.screen()
}
