// The state of the game: which courtyard is showing, and what's on its tape.
import ./rules/puzzles { Puzzle }
import ./rules/recording { record }
import ./rules/tape { Tape }

pub var puzzle = Puzzle.pillar
pub var tape = Tape()

pub live yard = @puzzle.courtyard()
pub live this_loop = record(@yard, @tape)

pub fn visit(chosen: Puzzle) { @puzzle = chosen }
