import ./helpers { both_loops, tape_of }
import ./marks { first_departure }
import ./puzzles { Puzzle }

expect throw_toward(hand + Vector(140, -105), 7) == Throw(7, 37, 50)
expect throw_toward(hand, 0) == Throw(0, 0, 10)
expect throw_toward(hand + Vector(-900, 5), 0) == Throw(0, -85, 100)

test "every throw can be pointed at" (throw: Throw) {
  expect throw_toward(spot_for(throw), throw.tick) == throw
}

test "a preview foretells the next loop's first departure" (puzzle: Puzzle, throws: List<Throw>) {
  (yard, tape) = (puzzle.courtyard(), tape_of(throws))
  draft = tape.throws.last() else return
  (last_loop, this_loop) = both_loops(puzzle, tape)
  foretold = preview(yard, tape.previous(), last_loop, draft) else panic("the tape had room")
  expect foretold.contact == first_departure(last_loop.contacts, this_loop.contacts)?.contact
}
