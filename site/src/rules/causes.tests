import ./body { hand }
import ./differences { differences }
import ./helpers { both_loops, busy_tape, crowded_tape, hoist_throws, tape_of }
import ./puzzles { Puzzle }
import ./recording { Recording }
import ./tape { Tape, Throw, time_text }

fn lines_of(puzzle: Puzzle, tape: Tape) -> List<Line> {
  (last_loop, this_loop) = both_loops(puzzle, tape)
  explain(:ball(tape.throws.size), differences(puzzle.courtyard(), tape, last_loop, this_loop))
}

fn texts(puzzle: Puzzle, throws: [Throw]) -> List<Text> {
  lines_of(puzzle, tape_of(throws)).map(line => "{time_text(line.tick)}: {line.description()}")
}

test "a bell changes what it works in the same tick, and that changes the roll" {
  expect texts(:hoist, hoist_throws) == [
    "3.70 s: Ball 3 changes the bell",
    "3.70 s: The bell changes the fountain",
    "4.18 s: The fountain changes the roll",
    "5.28 s: The roll changes ball 2",
    "7.08 s: The roll changes the pigeon",
  ]
}

test "a pigeon that's away changes the roll that it would have eaten" {
  expect texts(:hoist, hoist_throws + [Throw(205, 33, 77)])
    == ["6.55 s: Ball 4 changes the pigeon", "7.08 s: The pigeon changes the roll"]
}

test "a hit that no longer happens is a cause" {
  expect texts(:pillar, [Throw(30, 12, 65), Throw(10, 47, 29)]) == [
    "0.58 s: Ball 2 changes ball 1",
    "1.17 s: Ball 1 changes the roll",
    "2.27 s: The roll changes the pigeon",
  ]
  expect texts(:pillar, [Throw(30, 12, 65), Throw(400, -60, 10)]) == []
}

test "a basket changes its gate a tick later" {
  expect texts(:gate, [Throw(150, 12, 62), Throw(30, 45, 31)]) == [
    "1.53 s: Ball 2 changes the basket",
    "1.55 s: The basket changes the gate",
    "3.67 s: The gate changes the roll",
    "3.95 s: The roll changes ball 1",
    "4.00 s: The roll changes the pigeon",
  ]
}

test "ringing a bell that's still on changes it at once, and its gate when that would have shut" {
  expect texts(:bell, [Throw(30, 24, 37), Throw(90, 36, 85), Throw(180, 33, 95)])
    == ["3.52 s: Ball 3 changes the bell", "4.12 s: The bell changes the gate"]
}

test "a hit that moves nothing has no line, and one on the last tick has" {
  expect texts(:wall, [Throw(151, -29, 97), Throw(156, 21, 58)])
    == ["3.12 s: Ball 2 changes the roll"]
  expect texts(:pillar, [Throw(599, 0, 50), Throw(599, 10, 50)])
    == ["9.98 s: Ball 2 changes ball 1"]
}

// Ball 2 lies on ball 4, which is against the pillar. Ball 1 hit ball 4 in the last loop.
test "a push that's passed on by a ball that doesn't move is put down to what pushed that ball" {
  throws = [
    Throw(173, -67, 36), Throw(370, -65, 40), Throw(283, 26, 79), Throw(182, -27, 67),
    Throw(105, -40, 46),
  ]
  expect texts(:fountain, throws)
    == ["5.32 s: Ball 5 changes ball 1", "8.88 s: Ball 1 changes ball 2"]
}

// Balls 1, 2 and 3 lie in a row against the pillar, and ball 7 lands on ball 3.
test "such a push goes down a row of balls in order" {
  throws = [
    Throw(30, 24, 37), Throw(60, 48, 78), Throw(104, -1, 33), Throw(12, -49, 56),
    Throw(38, -65, 49), Throw(392, -62, 89), Throw(443, -31, 82),
  ]
  expect texts(:fountain, throws)[..2]
    == ["7.75 s: Ball 7 changes ball 2", "7.75 s: Ball 2 changes ball 1"]
}

// Each is a ball's number, its tick, and the balls that touch it. Ball 8 is the newest.
fn causes_among(balls: [(Int, Int, List<Int>)]) -> List<Text> {
  found = balls.map(((number, tick, touching)) => Difference {
    thing: :ball(number),
    tick,
    suspects: touching.map(other => Thing.ball(other)),
  })

  explain(:ball(8), found).map(line => line.description())
}

test "of several causes, the newest ball is named, or else the one that changed first" {
  expect causes_among([(1, 30, [2, 3, 4]), (2, 20, [3, 8]), (3, 10, [8]), (4, 40, [1])]) == [
    "Ball 8 changes ball 3",
    "Ball 8 changes ball 2",
    "Ball 3 changes ball 1",
    "Ball 1 changes ball 4",
  ]
}

test "within a tick each line waits for its cause's, and a tie goes to the higher line" {
  expect causes_among([(1, 5, [2]), (2, 5, [1, 4, 3]), (3, 5, [2, 8]), (4, 5, [2, 8])]) == [
    "Ball 8 changes ball 3",
    "Ball 3 changes ball 2",
    "Ball 2 changes ball 1",
    "Ball 8 changes ball 4",
  ]
}

test "two things that touch only each other aren't blamed on each other" {
  expect causes_among([(1, 5, [2]), (2, 5, [1])])
    == ["Ball 8 changes ball 1", "Ball 1 changes ball 2"]
}

// This goes by the contacts and by where things are, and not by what the physics says was felt.
fn expect_sound_causes(puzzle: Puzzle, tape: Tape) {
  newest = Thing.ball(tape.throws.size)
  (last_loop, this_loop) = both_loops(puzzle, tape)
  lines = lines_of(puzzle, tape)
  for at, line in lines {
    expect at == 0 or lines[at - 1].tick <= line.tick
    changed = [newest] + lines[..at].map(earlier => earlier.thing)
    rank = changed.find(line.cause) else panic("a cause has no earlier line")

    worker = match (line.thing, puzzle) {
      (:prop(:fountain), _) | (:prop(:gate), :bell) => some(Thing.prop(:bell))
      (:prop(:gate), _) => some(Thing.prop(:basket))
      else => none
    }

    if worker is not none {
      expect line.cause == worker
      continue
    }

    expect line.cause is not (:prop(:bell) | :prop(:basket))

    // Nothing that changed before the cause made a contact with the thing in that tick.
    contacts = (last_loop.contacts + this_loop.contacts).filter(
      contact => contact.tick == line.tick and contact.involves(line.thing)
    )
    for other in changed[..rank] {
      expect other is :prop(:bell) | :prop(:basket) or not contacts.any(it => it.involves(other))
    }

    // A body that's blamed for another was within a few balls' widths of it, in one loop.
    if line.thing is not :prop(_) and line.cause is not :prop(_) {
      expect is_near(line, last_loop) or is_near(line, this_loop)
    }
  }
}

fn is_near(line: Line, loop_played: Recording) -> Bool {
  world = loop_played.frames[line.tick]
  (thing, cause) = (world.body(line.thing)?.position, world.body(line.cause)?.position)
  ((thing else hand) - (cause else hand)).length() < 70.0
}

test "every cause has changed already, was there, and changed first" (puzzle: Puzzle, seed: Int) {
  set_time_limit(120s)
  expect_sound_causes(puzzle, busy_tape(puzzle, seed))
  expect_sound_causes(puzzle, crowded_tape(puzzle, seed))
}
