import test_tabs { BrowserTab, css, wait }
import ./colors { color_of }
import ./helpers {
  add_throw, color_at, colors_at, open_game, play_tape, ruler, set_dials, store_tape,
}
import ./rules/contact { Thing }
import ./rules/helpers as rules { hoist_throws, tape_of }
import ./rules/puzzles { Puzzle }
import ./rules/recording { record }
import ./rules/tape { Throw }
import ./rules/vector { Vector }

with test_tabs

test "the roll is painted where it is at each moment, loop after loop" {
  tab = open_game()
  tab.click("Hoist")
  wait(4.8s)
  expect color_at(tab, 380, 419) == "#e5a04c"
  wait(4.4s)
  expect color_at(tab, 380, 99) == "#e5a04c"
  expect color_at(tab, 380, 419) == "clear"
  wait(5.8s)
  expect color_at(tab, 380, 419) == "#e5a04c"
}

// Half a second after a level throw at 340 units a second, a ball has gone 170 and dropped 88.
test "a ball flies from its moment on, and not before" {
  tab = open_game()
  add_throw(tab, 120, 0, 40)
  tab.type("Moment", "30")
  expect color_at(tab, 92 + 170, 268 + 88) == "clear"
  tab.type("Moment", "150")
  expect color_at(tab, 92 + 170 + 6.5, 268 + 88) == "#ff6b5e"
}

// A ball's number is painted in its middle and turns with it, so this looks to one side of that.
fn expect_balls_painted(tab: BrowserTab, made: [Throw]) {
  tab.click(ruler)
  played = record(Puzzle.pillar.courtyard(), tape_of(made))
  balls = played.frames[300].bodies.filter(body => body.thing != :roll)
  expect Set.of(balls.map(ball => "{color_of(ball.thing)}")).size == made.size
  for ball in balls {
    (x, y) = (ball.position.x + 6.5 * ball.turn.cos(), ball.position.y + 6.5 * ball.turn.sin())
    expect color_at(tab, x, y) == color_of(ball.thing)
  }
}

test "every ball is painted in its place, and goes back to its old one when a throw is taken back" {
  // The last ball knocks the first. Halfway through the loop, no ghost or caption covers any ball.
  lobs = List.filled_by(6, i => Throw(250 + i * 6, 60, 60))
  made = [Throw(234, 12, 65)] + lobs + [Throw(204, 55, 35)]
  tab = open_game()
  store_tape(tab, made)
  expect_balls_painted(tab, made)
  tab.click("Take back")
  expect_balls_painted(tab, made[..7])
}

test "a ghost shows where the roll was in the last loop, once it's somewhere else" {
  tab = open_game()
  add_throw(tab, 30, 12, 65)
  tab.type("Angle", "-80")
  tab.type("Moment", "20")
  expect color_at(tab, 480, 369) == "#e5a04c"
  tab.type("Moment", "400")
  expect color_at(tab, 480, 369) != "clear"

  // In the next loop, the roll goes the same way as it did in this one.
  tab.click("Add throw")
  tab.type("Moment", "400")
  expect color_at(tab, 480, 369) == "clear"
}

test "the first departure is ringed where it happens" {
  tab = open_game()
  add_throw(tab, 300, 0, 20)
  tab.click(css(".departure button"))
  expect color_at(tab, 221 + 26, 481) == "#ffc65c"
}

// After 21 ticks, a level throw at 340 units a second has gone 119 and dropped 43.
test "the dots show the path that the ball would take" {
  tab = open_game()
  set_dials(tab, 0, 0, 40)
  expect color_at(tab, 92 + 119, 268 + 43.4) == "#ff6b5e"
  tab.type("Angle", "60")
  expect color_at(tab, 92 + 119, 268 + 43.4) == "clear"
}

const label_color = "#fffaf0"

// The dots end at about (212, 150), and the bell is at (240, 130).
test "the aim's label is up beside the bell, and leaves the bell, the ball and the chain in view" {
  tab = open_game()
  tab.resize(1280, 800)
  play_tape(tab, :hoist, hoist_throws[..2])
  set_dials(tab, 200, 54, 66)
  expect color_at(tab, 187, 118) == label_color
  expect color_at(tab, 240, 125) == "#f0b53c"
  expect color_at(tab, 212, 156) != label_color
  expect color_at(tab, 200, 504) == "#ffd666" and color_at(tab, 212, 522) == "clear"

  tab.type("Angle", "0")
  expect color_at(tab, 187, 118) == "clear"
}

// Looks along part of the line from the bell to what it works. A link with no gaps would look
// solid.
fn link(tab: BrowserTab, bell: Vector, end: Vector) -> Text {
  way = end - bell
  colors =
    colors_at(tab, List.filled_by(22, step => bell + way * 0.6 + way.direction() * F64(step)))
  expect colors.any(color => color.a == 0)
  if colors.any(color => (color.r, color.g, color.b) == (0xb0, 0x1f, 0xe0)) { return "lit" }
  if colors.any(color => color.a > 100 and color.b > color.r) { "unlit" } else { "none" }
}

test "Hoist's link from the bell to the fountain lights up on the way to feeding the pigeon" {
  set_time_limit(120s)
  tab = open_game()
  tab.resize(1280, 800)
  play_tape(tab, :hoist, hoist_throws)
  for (tick, shown) in [(210, "unlit"), (270, "lit"), (360, "unlit")] {
    tab.type("Moment", "{tick}")
    expect link(tab, Vector(240, 130), Vector(560, 472)) == shown
  }

  tab.type("Moment", "599")
  expect tab.texts(css(".goal")) == ["Fed at 7.08 s, with 3 throws. That's par."]
}

test "each bell's link is lit from the tick after it's rung, for just two seconds" {
  set_time_limit(120s)
  (puzzle, bell, end) = each(
    (Puzzle.bell, Vector(480, 150), Vector(712, 420)),
    (Puzzle.fountain, Vector(300, 130), Vector(590, 472)),
    (Puzzle.hoist, Vector(240, 130), Vector(560, 472)),
  )
  ringer = puzzle.solution()[puzzle.par() - 1]
  contacts = record(puzzle.courtyard(), tape_of([ringer])).contacts
  rung = contacts.first_where(contact => contact.other == :prop(:bell)) else panic("it missed")

  tab = open_game()
  tab.resize(1280, 800)
  play_tape(tab, puzzle, [ringer])
  tab.type("Angle", "-85")
  for (later, shown) in [(0, "unlit"), (1, "lit"), (120, "lit"), (121, "unlit")] {
    tab.type("Moment", "{rung.tick + later}")
    expect (later, link(tab, bell, end)) == (later, shown)
  }
}

// Looks along part of a circle, since a cause's ring has gaps.
fn has_ring(tab: BrowserTab, center: Vector, radius: F64) -> Bool {
  angles = [0.0, -4.0, -8.0, 4.0].map(along => 180 + (along / radius).to_degrees())
  colors = colors_at(tab, angles.map(angle => center + Vector.at_angle(angle) * radius))
  colors.any(color => (color.r, color.g, color.b) == (0x6f, 0xe0, 0xff))
}

fn place_in_hoist(thing: Thing, tick: Int) -> Vector {
  played = record(Puzzle.hoist.courtyard(), tape_of(hoist_throws))
  played.frames[tick].body(thing)?.position else panic("it isn't there")
}

test "the picture rings a chosen line's thing and its cause, wherever the tape is" {
  set_time_limit(120s)
  tab = open_game()
  play_tape(tab, :hoist, hoist_throws)
  tab.resize(1280, 800)
  tab.click("4.18 s: The fountain changes the roll")
  expect has_ring(tab, place_in_hoist(:roll, 251), 24) and has_ring(tab, Vector(560, 426), 62)
  expect not has_ring(tab, Vector(240, 130), 50) and not has_ring(tab, Vector(240, 130), 43)

  // This aims, too.
  tab.type("Moment", "300")
  expect has_ring(tab, place_in_hoist(:roll, 300), 24) and has_ring(tab, Vector(560, 426), 62)
  tab.type("Moment", "500")
  expect has_ring(tab, Vector(857, 469), 24)

  tab.click("3.70 s: Ball 3 changes the bell")
  tab.type("Moment", "250")
  expect has_ring(tab, Vector(240, 130), 43) and has_ring(tab, place_in_hoist(:ball(3), 250), 26)
  expect not has_ring(tab, Vector(560, 426), 62)

  tab.click("Show all")
  expect not has_ring(tab, Vector(240, 130), 43)
}

test "the basket, the gate and the pigeon are ringed where they stand" {
  tab = open_game()
  play_tape(tab, :gate, [Throw(150, 12, 62), Throw(30, 45, 31)])
  tab.resize(1280, 800)
  tab.click("1.55 s: The basket changes the gate")
  expect has_ring(tab, Vector(290, 452), 56) and has_ring(tab, Vector(690, 426), 27)
  tab.click("4.00 s: The roll changes the pigeon")
  expect has_ring(tab, Vector(850, 454), 39)
}

test "balls that are only just being thrown are ringed at the hand" {
  tab = open_game()
  play_tape(tab, :pillar, [Throw(599, 0, 50), Throw(599, 10, 50)])
  tab.resize(1280, 800)
  tab.click("9.98 s: Ball 2 changes ball 1")
  expect has_ring(tab, Vector(92, 268), 19) and has_ring(tab, Vector(92, 268), 26)
}

test "the flag's own ring doesn't hide those of a line at the same contact" {
  tab = open_game()
  play_tape(tab, :pillar, [Throw(30, 12, 65), Throw(10, 47, 29)])
  tab.resize(1280, 800)
  tab.click("0.58 s: Ball 2 changes ball 1")
  played = record(Puzzle.pillar.courtyard(), tape_of([Throw(30, 12, 65), Throw(10, 47, 29)]))
  center = played.frames[35].body(:ball(1))?.position else panic("it isn't there")
  for degrees in 0..360 by 30 {
    point = center + Vector.at_angle(F64(degrees)) * 19.0
    expect (degrees, color_at(tab, point.x, point.y)) == (degrees, "#6fe0ff")
  }
}
