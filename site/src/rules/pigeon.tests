import ./courtyard { Courtyard }
import ./helpers { busy_tape, story, tape_of }
import ./puzzles { Puzzle }
import ./recording { record }
import ./tape { Throw }
import ./world { World }

fn is_at_pigeon(thing: Thing, yard: Courtyard, frame: World) -> Bool {
  frame.body(thing) is some(body) and body.gap_from(yard.pigeon_outline()).distance < 0.0
}

test "a ball goes through a pigeon that's eating, and makes no contact" {
  yard = Puzzle.pillar.courtyard()
  recording = record(yard, tape_of([Throw(33, 10, 67)]))
  passing = recording.frames.filter(frame => is_at_pigeon(:ball(1), yard, frame))
  expect not passing.is_empty() and passing.all(frame => frame.pigeon == :fed(133))
  expect story(recording, :prop(:pigeon)) == ["The roll reaches the pigeon"]
}

test "any ball startles a hungry pigeon" {
  number = each(1..9)
  throws = List.filled(number - 1, Throw(599, 0, 10)) + [Throw(0, 45, 72)]
  expect record(Puzzle.pillar.courtyard(), tape_of(throws)).frames[97].pigeon == :startled(96)
}

test "the roll goes by under a startled pigeon" {
  yard = Puzzle.pillar.courtyard()
  recording = record(yard, tape_of([Throw(30, 12, 65), Throw(20, 45, 72)]))
  expect recording.frames.any(frame => is_at_pigeon(:roll, yard, frame))
  expect story(recording, :prop(:pigeon)) == ["Ball 2 startles the pigeon"]
}

test "a pigeon that lands on the roll eats it at once" {
  recording = record(Puzzle.pillar.courtyard(), tape_of([Throw(30, 12, 65), Throw(0, 45, 72)]))
  expect recording.frames[146].pigeon == :startled(96) and recording.fed_at() == 146
}

test "the pigeon does just what its contacts say" (puzzle: Puzzle, seed: Int) {
  recording = record(puzzle.courtyard(), busy_tape(puzzle, seed))
  var expected = Pigeon.hungry
  for tick, frame in recording.frames {
    expect frame.pigeon == expected
    expect (frame.body(:roll) is none) == (expected is :fed(_))

    if expected == :startled(tick - 50) { expected = :hungry }
    for contact in recording.contacts {
      if contact.tick != tick or contact.other != :prop(:pigeon) { continue }
      expect expected == :hungry
      expected = if contact.mover == :roll { :fed(tick) } else { :startled(tick) }
    }
  }

  expect recording.fed_at() == if expected is :fed(tick) { some(tick) } else { none }
}

test "nothing reaches a hungry pigeon unnoticed" (puzzle: Puzzle, seed: Int) {
  yard = puzzle.courtyard()
  frames = record(yard, busy_tape(puzzle, seed)).frames
  for tick in 1..600 {
    (before, now) = (frames[tick - 1], frames[tick])
    if now.pigeon != :hungry { continue }

    // Only a ball that was already there when the pigeon landed may be touching it.
    expect not is_at_pigeon(:roll, yard, now)
    for body in before.bodies {
      was_there = body.gap_from(yard.pigeon_outline()).distance <= 1.0
      expect was_there or not is_at_pigeon(body.thing, yard, now)
    }
  }
}
