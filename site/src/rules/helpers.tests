import random
import ./contact { Thing }
import ./puzzles { Puzzle }
import ./recording { Recording, record }
import ./tape { Tape, Throw }

// In Hoist, the third ball rings the bell, and so the fountain lifts the roll over the wall to the
// pigeon.
pub const hoist_throws: List<Throw> = [Throw(30, 45, 19), Throw(180, 24, 43), Throw(200, 54, 66)]

pub fn tape_of(throws: [Throw]) -> Tape {
  var tape = Tape()
  for throw in throws { _ = tape.add(throw) }
  tape
}

// The loop without the tape's newest throw, and then the loop with it.
pub fn both_loops(puzzle: Puzzle, tape: Tape) -> (Recording, Recording) {
  (record(puzzle.courtyard(), tape.previous()), record(puzzle.courtyard(), tape))
}

// Generated throws lean toward small numbers, so they seldom reach the far side or work a machine.
// These are spread evenly, and half of the tapes begin with the solution.
pub fn busy_tape(puzzle: Puzzle, seed: Int) -> Tape {
  var rng = random.new(seed)
  var tape = if rng.chance(0.5) { tape_of(puzzle.solution()) } else { Tape() }
  ticks = [3, 30, 300, 600][rng.below(4)]
  for _ in 0..=rng.below(8) {
    _ = tape.add(Throw(rng.below(ticks), rng.below(171) - 85, rng.below(91) + 10))
  }

  tape
}

// Every ball is aimed like the solution's first, so they pile up, in the basket if there is one.
pub fn crowded_tape(puzzle: Puzzle, seed: Int) -> Tape {
  var rng = random.new(seed)
  var tape = Tape()
  for _ in 0..8 {
    _ = tape.add(Throw { ..puzzle.solution()[0], tick: rng.below(500) })
  }

  tape
}

// All that happens to one thing during a loop.
pub fn story(recording: Recording, thing: Thing) -> List<Text> {
  recording.contacts
    .filter(contact => contact.involves(thing))
    .map(contact => contact.description())
}
