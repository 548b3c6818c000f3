import ./helpers { both_loops, story, tape_of }
import ./marks { first_departure }
import ./recording { record }

test "each solution feeds the pigeon, and needs all of its throws" {
  puzzle = each(Puzzle.all)
  expect record(puzzle.courtyard(), tape_of(puzzle.solution())).fed_at() is not none
  for left_out in 0..puzzle.par() {
    var throws = puzzle.solution()
    _ = throws.remove(left_out)
    expect record(puzzle.courtyard(), tape_of(throws)).fed_at() is none
  }
}

test "a solution works just the same whichever balls are thrown for it" {
  puzzle = each(Puzzle.all)
  too_late = List.filled(each(1..9 - puzzle.par()), Throw(599, 0, 10))
  expect record(puzzle.courtyard(), tape_of(too_late + puzzle.solution())).fed_at()
    == record(puzzle.courtyard(), tape_of(puzzle.solution())).fed_at()
}

test "nothing touches anything until a ball is thrown" {
  expect record(each(Puzzle.all).courtyard(), tape_of([])).contacts == []
}

test "one ball holds the gate open while another knocks the roll over the wall" {
  recording = record(Puzzle.wall.courtyard(), tape_of(Puzzle.wall.solution()))
  expect story(recording, :ball(1)).has("Ball 1 lands in the basket")
  expect story(recording, :roll).first() == "Ball 2 hits the roll"
  expect story(recording, :roll).last() == "The roll reaches the pigeon"
}

test "a newcomer can spoil a throw that worked" {
  (last_loop, this_loop) = both_loops(:pillar, tape_of([Throw(30, 12, 65), Throw(0, 55, 35)]))
  expect last_loop.fed_at() is not none and this_loop.fed_at() is none
  expect first_departure(last_loop.contacts, this_loop.contacts)?.contact.description()
    == "Ball 2 hits ball 1"
}

test "nothing gets past a gate that has never opened" (puzzle: Puzzle, throws: List<Throw>) {
  gate = puzzle.courtyard().gate else return
  for frame in record(puzzle.courtyard(), tape_of(throws)).frames {
    if frame.gate_lift > 0 { break }
    expect frame.bodies.all(body => body.position.x < gate.x)
  }
}
