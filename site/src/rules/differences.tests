import ./helpers { both_loops, busy_tape, crowded_tape, hoist_throws, tape_of }
import ./puzzles { Puzzle }
import ./recording { record }
import ./tape { Throw }

fn differences_of(puzzle: Puzzle, tape: Tape) -> List<Difference> {
  (last_loop, this_loop) = both_loops(puzzle, tape)
  differences(puzzle.courtyard(), tape, last_loop, this_loop)
}

fn ticks_of(puzzle: Puzzle, throws: [Throw]) -> List<Text> {
  differences_of(puzzle, tape_of(throws)).map(found => "{found.thing.label()} {found.tick}")
}

fn tick_of(thing: Thing, puzzle: Puzzle, throws: [Throw]) -> Int? {
  differences_of(puzzle, tape_of(throws)).first_where(found => found.thing == thing)?.tick
}

test "nothing differs on a blank tape" { expect ticks_of(each(Puzzle.all), []) == [] }

test "each thing differs from the first tick that leaves it different, even the last" {
  expect ticks_of(:hoist, hoist_throws)
    == ["the roll 251", "ball 2 317", "the bell 222", "the fountain 222", "the pigeon 425"]
  expect ticks_of(:pillar, [Throw(599, 0, 50), Throw(599, 10, 50)]) == ["ball 1 599"]
}

// In the first, ball 1 is left with a speed of 1e-39. In the second, ball 2 bounces off the far
// wall at 149, straight back into ball 3.
test "a speed that never moves a ball is no difference" {
  expect tick_of(:ball(1), :wall, [Throw(151, -29, 97), Throw(156, 21, 58)]) is none
  expect tick_of(:ball(2), :bell, [Throw(30, 24, 37), Throw(90, 36, 85), Throw(446, 1, 32)]) is none
}

// Ball 1 bounces off the pillar, and the roll enters the jet, in the last step of a tick.
test "a speed that moves something counts from the tick before its place differs" {
  expect tick_of(:ball(1), :wall, [Throw(10, -9, 53), Throw(137, -33, 96)]) == 156
  expect tick_of(:roll, :fountain, [Throw(13, -75, 84), Throw(7, 43, 85)]) == 143
}

test "a speed that did nothing doesn't bring forward a later hit" {
  throws = [Throw(232, -35, 57), Throw(116, 27, 35), Throw(176, 59, 52)]
  (last_loop, this_loop) = both_loops(:fountain, tape_of(throws))
  expect last_loop.after(505).body(:roll)?.velocity != this_loop.after(505).body(:roll)?.velocity
  expect tick_of(:roll, :fountain, throws) == 506
}

// The same throws as above, so late that the last tick gives ball 1 its speed.
test "a speed that the last tick gives counts if it would move the ball" {
  throws = [Throw(10 + 443, -9, 53), Throw(137 + 443, -33, 96)]
  (last_loop, this_loop) = both_loops(:wall, tape_of(throws))
  expect last_loop.ending.body(:ball(1))?.position == this_loop.ending.body(:ball(1))?.position
  expect tick_of(:ball(1), :wall, throws) == 599
  expect tick_of(:ball(1), :wall, throws.map(throw => throw.nudged(ticks: 1))) is none
}

// No tape that's been tried does this, so the ball's speed is changed by hand.
test "a tiny speed counts from when it was given, though it takes many ticks to show" {
  (yard, tape) = (Puzzle.pillar.courtyard(), tape_of([Throw(0, 80, 90), Throw(599, 0, 10)]))
  last_loop = record(yard, tape.previous())
  var frames = List<World>(), world = World(yard)
  for tick in 0..600 {
    frames.push(world)
    _ = world.advance(yard, tape)
    if tick == 20 and world.body(:ball(1)) is some(ball) {
      world = world.with_body(Body { ..ball, velocity: ball.velocity + Vector(2e-13, 0) })
    }
  }

  ending = copy world
  _ = world.advance(yard, tape)
  this_loop = Recording { frames, ending, overtime: world, contacts: [] }
  expect this_loop.after(22).body(:ball(1))?.position
    == last_loop.after(22).body(:ball(1))?.position
  expect differences(yard, tape, last_loop, this_loop).first().map(it => (it.thing, it.tick))
    == some((Thing.ball(1), 20))
}

// What each tick leaves, and one more after the end.
fn play(yard: Courtyard, tape: Tape) -> List<World> {
  var world = World(yard), played = List<World>()
  for _ in 0..=600 {
    _ = world.advance(yard, tape)
    played.push(world)
  }

  played
}

// All that counts as a change to each thing, apart from a speed. Both fountains are worked by a
// bell.
fn looks(thing: Thing, yard: Courtyard, world: World) -> Text {
  match thing {
    :prop(:basket) => "{world.is_on(:basket)}"
    :prop(:bell) => "{world.bell_ticks_left}"
    :prop(:gate) => "{world.gate_lift}"
    :prop(:fountain) => "{yard.fountain is not none and world.bell_ticks_left > 0}"
    :prop(:pigeon) => "{world.pigeon == :hungry} {world.pigeon is :fed(_)}"
    else => world.body(thing).map(it => "{it.position.x.bits()} {it.position.y.bits()}") else "gone"
  }
}

fn expect_as_modeled(puzzle: Puzzle, tape: Tape) {
  yard = puzzle.courtyard()
  (before, now) = (play(yard, tape.previous()), play(yard, tape))
  found = differences_of(puzzle, tape)
  things = Prop.all.map(prop => Thing.prop(prop)) + List.filled_by(9, n => Thing.ball(n)) + [:roll]
  for thing in things {
    listed = found.filter(it => it.thing == thing).map(it => it.tick)
    ticks = List.filled_by(if thing is :prop(_) { 600 } else { 601 }, tick => tick)
    seen = ticks.first_where(at => looks(thing, yard, before[at]) != looks(thing, yard, now[at]))
    if thing == :ball(tape.throws.size) or seen is none {
      expect listed == []
    } else if thing is :prop(_) {
      expect listed.size == 1 and listed[0] == seen
    } else if seen is some(moved) {
      // Until a body is somewhere else, only a speed can differ, and one that shows has to count.
      speeds_part = ticks.map(
        at => (
          (before[at].body(thing)?.velocity else Vector {})
            - (now[at].body(thing)?.velocity else Vector {})
        ).length()
      )
      was_sent = moved > 0 and speeds_part[moved - 1] > 0.001
      if moved == 600 and listed.is_empty() and not was_sent { continue }
      expect listed.size == 1 and listed[0] <= min(moved, 599)
      expect speeds_part[listed[0]..moved].all(gap => gap > 0.0)

      // Unless it's hit again in the next tick, which may take that speed away.
      is_left_alone = now[moved].felt_by(thing).all(other => other is :prop(_))
        and before[moved].felt_by(thing).all(other => other is :prop(_))
      if was_sent and is_left_alone and now[moved].body(thing) is not none {
        expect listed[0] < moved
      }
    }
  }
}

test "each thing that differs is found once, at its tick, and nothing else is" (
  puzzle: Puzzle,
  seed: Int,
) {
  set_time_limit(120s)
  expect_as_modeled(puzzle, busy_tape(puzzle, seed))
  expect_as_modeled(puzzle, crowded_tape(puzzle, seed))
}
