import random
import ./contact { Thing }
import ./puzzles { Puzzle }
import ./recording { Recording }
import ./tape { Tape, Throw }

pub fn tape_of(throws: [Throw]) -> Tape {
  var tape = Tape()
  for throw in throws { _ = tape.add(throw) }
  tape
}

// Generated throws lean toward small numbers, so they seldom reach the far side or work a machine.
// These are spread evenly, and half of the tapes begin with the solution.
pub fn busy_tape(puzzle: Puzzle, seed: Int) -> Tape {
  var rng = random.new(seed)
  var tape = if rng.chance(0.5) { tape_of(puzzle.solution()) } else { Tape() }
  ticks = [3, 30, 300, 600][rng.below(4)]
  for _ in 0..=rng.below(8) {
    _ = tape.add(Throw(rng.below(ticks), rng.below(171) - 85, rng.below(91) + 10))
  }

  tape
}

// Every ball is aimed like the solution's first, so they pile up, in the basket if there is one.
pub fn crowded_tape(puzzle: Puzzle, seed: Int) -> Tape {
  var rng = random.new(seed)
  var tape = Tape()
  for _ in 0..8 {
    _ = tape.add(Throw { ..puzzle.solution()[0], tick: rng.below(500) })
  }

  tape
}

// All that happens to one thing during a loop.
pub fn story(recording: Recording, thing: Thing) -> List<Text> {
  recording.contacts
    .filter(contact => contact.involves(thing))
    .map(contact => contact.description())
}
