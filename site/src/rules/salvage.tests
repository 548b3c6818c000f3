import ./drawn_saves { drawn_save }
import ./progress { read_whole }

test "just the sound parts of a save are kept, and each damaged courtyard is named" (seed: Int) {
  save = drawn_save(seed)
  found = salvage(save.text) else panic("it's a save")
  for puzzle in Puzzle.all {
    kept = save.kept[Int(puzzle)]
    expect found.progress.tape(puzzle).throws == kept.throws
    expect found.progress.best(puzzle) == kept.best
  }

  expect found.damaged == Puzzle.all.filter(puzzle => save.kept[Int(puzzle)].is_damaged)
  expect (read_whole(save.text) is none) == not found.damaged.is_empty()

  // What's saved next is sound, and reads the same either way.
  next = json.encode(found.progress)
  expect read_whole(next) == found.progress
  expect salvage(next) == Salvage { progress: found.progress, damaged: [] }
}

test "some texts aren't saves at all" {
  text = each("", "not a save", "null", "7", "[]", `{"tapes":{`, `{"tapes":7}`, `{"name":"Ada"}`)
  expect salvage(text) is none and read_whole(text) is none
}

test "a save may leave out its tapes or its scores" {
  text = each("\{}", `{"tapes":{}}`, `{"fewest_throws":{}}`)
  expect salvage(text) == Salvage { progress: Progress(), damaged: [] }
}

test "the scores outlast the loss of all the tapes" {
  text = `{"fewest_throws":{"gate":2},"tapes":` + each("null", "[]", "7") + "}"
  found = salvage(text) else panic("it's a save")
  expect found.progress.best(:gate) == 2 and found.damaged == Puzzle.all
  expect read_whole(text) is none
}

test "a tape that's nested very deep spoils only itself" {
  deep = "[".repeat(5000) + "]".repeat(5000)
  found =
    salvage(`{"fewest_throws":{"gate":2},"tapes":{"wall":` + deep + "}}") else panic("it's a save")
  expect found.progress.best(:gate) == 2 and found.damaged == [Puzzle.wall]
}
