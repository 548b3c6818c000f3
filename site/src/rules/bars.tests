import ./helpers { both_loops, busy_tape, crowded_tape, hoist_throws, tape_of }
import ./puzzles { Puzzle }
import ./tape { Tape, Throw }

fn bars_of(puzzle: Puzzle, tape: Tape) -> List<Bar> {
  (last_loop, this_loop) = both_loops(puzzle, tape)
  bars_for(puzzle.courtyard(), last_loop, this_loop)
}

fn texts(puzzle: Puzzle, throws: [Throw]) -> List<Text> {
  bars_of(puzzle, tape_of(throws)).map(bar => bar.text())
}

test "a blank tape has no bars" { expect texts(each(Puzzle.all), []) == [] }

test "a bar that both loops have exactly has no outline" {
  expect texts(:hoist, hoist_throws) == [
    "The gate is open from 1.43 s to the end",
    "The fountain is on from 3.70 s to 5.70 s",
    "The pigeon is fed from 7.08 s to the end",
  ]
}

test "a bar that has moved or gone leaves an outline" {
  expect texts(:hoist, hoist_throws + [Throw(205, 33, 77)])[2..] == [
    "The pigeon is startled from 6.55 s to 7.38 s",
    "The pigeon is fed from 7.38 s to the end",
    "The pigeon is fed from 7.08 s to the end (last loop)",
  ]
  expect texts(:pillar, [Throw(30, 12, 65), Throw(10, 47, 29)])
    == ["The pigeon is fed from 2.27 s to the end (last loop)"]
  expect texts(:bell, [Throw(30, 24, 37), Throw(90, 36, 85), Throw(180, 33, 95)])[..2] == [
    "The gate is open from 2.12 s to 5.85 s",
    "The gate is open from 2.12 s to 4.43 s (last loop)",
  ]
}

test "a gate that shuts for a moment has two bars, which say how high it is" {
  throws = [Throw(150, 12, 62), Throw(30, 45, 31)]
  expect texts(:gate, throws)[..2]
    == ["The gate is open from 1.55 s to 1.77 s", "The gate is open from 1.83 s to the end"]
  expect bars_of(:gate, tape_of(throws))[0].stretch.levels
    == [1, 2, 3, 4, 5, 6, 7, 6, 5, 4, 3, 2, 1]
}

test "a gate that only dips differently leaves an outline" {
  (steady, dipping) =
    (Stretch { start: 5, levels: [1, 2, 3] }, Stretch { start: 5, levels: [1, 2, 1] })
  expect compare(:open, [steady], [dipping]).map(bar => bar.is_outline) == [false, true]
}

// This throw feeds the pigeon 106 ticks later.
test "the last tick can begin a bar, or end one" {
  expect texts(:pillar, [Throw(493, 12, 65)]) == ["The pigeon is fed from 9.98 s to the end"]
  expect texts(:pillar, [Throw(494, 12, 65)]) == []
  expect texts(:hoist, [Throw(457, 54, 66)]) == ["The fountain is on from 7.98 s to 9.98 s"]
  expect texts(:hoist, [Throw(458, 54, 66)]) == ["The fountain is on from 8.00 s to the end"]
}

// Both fountains are worked by a bell.
fn doings(yard: Courtyard, world: World) -> List<Text> {
  var found = List<Text>()
  if world.gate_lift > 0 { found.push("open {world.gate_lift}") }
  if yard.fountain is not none and world.bell_ticks_left > 0 { found.push("on 1") }
  if world.pigeon is :startled(_) { found.push("startled 1") }
  if world.pigeon is :fed(_) { found.push("fed 1") }
  found
}

test "the bars say what each tick leaves, and the outlines are the last loop's other bars" (
  puzzle: Puzzle,
  seed: Int,
  is_crowded: Bool,
) {
  tape = if is_crowded { crowded_tape(puzzle, seed) } else { busy_tape(puzzle, seed) }
  (yard, all) = (puzzle.courtyard(), bars_of(puzzle, tape))
  solid = all.filter(bar => not bar.is_outline)
  var world = World(yard)
  for tick in 0..600 {
    _ = world.advance(yard, tape)
    expect doings(yard, world)
      == solid
        .filter(bar => bar.stretch.start <= tick < bar.stretch.end())
        .map(bar => "{bar.activity.name} {bar.stretch.levels[tick - bar.stretch.start]}")
  }

  expect all.filter(bar => bar.is_outline)
    == bars_of(puzzle, tape.previous())
      .filter(bar => not bar.is_outline and not solid.has(bar))
      .map(bar => Bar { ..bar, is_outline: true })
}
