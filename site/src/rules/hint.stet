// A hint leads toward a puzzle's known solution, one throw at a time.
import ./puzzles { Puzzle }
import ./tape { Tape, Throw }

pub type Hint = add(Throw) | take_back(count: Int)

// There's no hint if the tape is just the solution.
pub fn hint_for(puzzle: Puzzle, tape: Tape) -> Hint? {
  solution = puzzle.solution()
  for index, throw in tape.throws {
    if solution.get(index) != throw { return :take_back(tape.throws.size - index) }
  }

  :add(try solution.get(tape.throws.size))
}
