const miss = Throw(599, 45, 10)
const winner = Throw(30, 12, 65)

fn play_afresh(edit progress: Progress, throws: [Throw]) -> Int? {
  _ = progress.erase(:pillar, copy progress.tape(:pillar))
  for throw in throws { _ = progress.add(:pillar, throw) }
  progress.best(:pillar)
}

test "the best score is the fewest throws that have ever fed the pigeon" {
  var progress = Progress()
  expect play_afresh(edit progress, [miss]) is none
  expect play_afresh(edit progress, [miss, winner, miss]) == 2
  expect play_afresh(edit progress, [winner]) == 1
  expect play_afresh(edit progress, [miss, winner]) == 1
  expect progress.best(:gate) is none
}

test "saving loses nothing of a throw" (puzzle: Puzzle, first: Throw, second: Throw) {
  var progress = Progress()
  for throw in [first, second] { _ = progress.add(puzzle, throw) }
  expect json.decode<Progress>(json.encode(progress)).tape(puzzle).throws == [first, second]
}

test "the next courtyard is the next one that's unsolved" {
  var progress = Progress()
  _ = progress.add(:pillar, winner)
  expect progress.next_unsolved(:bell) == Puzzle.wall
  expect progress.next_unsolved(:hoist) == Puzzle.gate
}
