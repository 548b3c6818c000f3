// The state of the game: which courtyard is showing, what's on its tape, and the throw that's being
// aimed. A loop is never stored, so it can't get out of step with the tape.
import ./player
import ./rules/aim { preview }
import ./rules/bars { bars_for }
import ./rules/causes { explain }
import ./rules/differences { differences }
import ./rules/marks { first_departure, marks_for }
import ./rules/puzzles { Puzzle }
import ./rules/recording { record }
import ./rules/tape { Tape, Throw, ticks_per_second }
import ./saving

const first_draft = Throw(30, 35, 40)

pub live progress = saving.progress
pub live puzzle = saving.puzzle
pub live tape = @progress.tape(@puzzle)

// The next throw. It has no effect on the courtyard until it's added.
pub var draft = first_draft

pub live yard = @puzzle.courtyard()
pub live this_loop = record(@yard, @tape)
pub live last_loop = record(@yard, @tape.previous())
pub live marks = marks_for(@last_loop.contacts, @this_loop.contacts)
pub live departure = first_departure(@last_loop.contacts, @this_loop.contacts)
pub live lines = explain(:ball(@loop_number), differences(@yard, @tape, @last_loop, @this_loop))
pub live bars = bars_for(@yard, @last_loop, @this_loop)
pub live forecast = preview(@yard, @tape, @this_loop, @draft)

// Loop 0 has no throws, and ball 3 is the one that loop 3 added.
pub live loop_number = @tape.throws.size
pub live next_ball = @loop_number + 1

pub fn visit(chosen: Puzzle) {
  if chosen == @puzzle { return }
  saving.set_puzzle(chosen)
  @draft = first_draft
  player.rewind()
}

// The tape stops at the throw's moment, to show what the ball would be thrown into.
pub fn set_draft(throw: Throw) {
  if @tape.is_full() { return }
  @draft = throw
  player.pause_at(throw.tick)
}

// Unlike `set_draft`, this leaves the player alone.
pub fn restore_draft(throw: Throw) { @draft = throw }

pub fn add_draft() {
  (here, throw) = (@puzzle, @draft)
  if not saving.change(it => it.add(here, throw)) { return }

  // Two balls that left together would only hit each other.
  @draft = @draft.nudged(ticks: ticks_per_second)
  player.rewind()
}

// The throw becomes the draft again, so that a near miss only needs a nudge.
pub fn take_back() {
  here = @puzzle
  @draft = saving.change(it => it.take_back(here)) else return
  player.rewind()
}

// Returns false if another tab has changed the tape since the player agreed to lose it.
pub fn erase(agreed: Tape) -> Bool {
  here = @puzzle
  if not saving.change(it => it.erase(here, agreed)) { return false }

  @draft = first_draft
  player.rewind()
  true
}
