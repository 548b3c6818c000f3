import ./helpers { tape_of }
import ./recording { record }

expect hint_for(:gate, tape_of([Throw(30, 45, 31), Throw(0, 0, 10)])) == Hint.take_back(1)

test "following the hints feeds the pigeon, from any tape" (puzzle: Puzzle, throws: List<Throw>) {
  var tape = tape_of(throws)
  while hint_for(puzzle, tape) is some(hint) {
    match hint {
      :add(throw) => _ = tape.add(throw)
      :take_back(count) => for _ in 0..count { _ = tape.remove_newest() }
    }
  }

  expect record(puzzle.courtyard(), tape).fed_at() is not none
}
