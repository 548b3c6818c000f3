// What's kept between visits: each courtyard's tape, and the fewest throws that have fed its
// pigeon.
import json { Json }
import ./puzzles { Puzzle }
import ./recording { record }
import ./tape { Tape, Throw, max_throws }

// Both maps go by a puzzle's name.
pub type Progress {
  pub readonly tapes: Map<Text, Tape> = Map(),
  pub readonly fewest_throws: Map<Text, Int> = Map(),
}
  claim every _, best in @fewest_throws { is_score(best) }

pub Progress is Json { is_saved = true }

pub fn is_score(throws: Int) -> Bool { 1 <= throws <= max_throws }

pub fn Progress.new() -> Progress { Progress {} }

pub fn Progress.of(take tapes: Map<Text, Tape>, take fewest_throws: Map<Text, Int>) -> Progress {
  proved require every _, best in fewest_throws { is_score(best) }

  Progress { tapes, fewest_throws }
}

// Returns none unless all of the text is sound.
pub fn read_whole(text: Str) -> Progress? {
  json.decode_strict<Progress>(text) catch _ { none }
}

pub fn Progress.tape(self, puzzle: Puzzle) -> Tape { @tapes.get(puzzle.name) else Tape() }
pub fn Progress.best(self, puzzle: Puzzle) -> Int? { @fewest_throws.get(puzzle.name) }

// Looks onward from `current`, and then goes round to any that were skipped.
pub fn Progress.next_unsolved(self, current: Puzzle) -> Puzzle? {
  unsolved = Puzzle.all.filter(puzzle => @best(puzzle) is none)
  unsolved.first_where(puzzle => Int(puzzle) > Int(current)) else try unsolved.first()
}

// Returns false if that puzzle's tape is full.
pub fn Progress.add(edit self, puzzle: Puzzle, throw: Throw) -> Bool {
  claim result == not (old self).tape(puzzle).is_full()
  claim if result {
    @tape(puzzle).throws == (old self).tape(puzzle).throws + [throw]
  }

  claim every other: Puzzle {
    (result and other == puzzle) or @tape(other) == (old self).tape(other)
  }

  // A throw can't cost the player a star, or earn one in another courtyard.
  claim if (old self).best(puzzle) is some(before) { @best(puzzle) is some(now) and now <= before }
  claim every other: Puzzle { other == puzzle or @best(other) == (old self).best(other) }

  var longer = @tape(puzzle)
  if not longer.add(throw) { return false }
  if record(puzzle.courtyard(), longer).fed_at() is not none {
    count = longer.throws.size
    @fewest_throws[puzzle.name] = min(count, @best(puzzle) else count)
  }

  @tapes[puzzle.name] = longer
  true
}

pub fn Progress.take_back(edit self, puzzle: Puzzle) -> Throw? {
  claim result == (old self).tape(puzzle).throws.last()
  claim @tape(puzzle) == (old self).tape(puzzle).previous()
  claim every other: Puzzle { other == puzzle or @tape(other) == (old self).tape(other) }
  claim @fewest_throws == old @fewest_throws
  claim result is not none or identical(self, old self)

  if edit @tapes.get(puzzle.name) is some(tape) { tape.remove_newest() } else { none }
}

// `agreed` is the tape that the player said yes to losing. Returns false if it has changed since.
pub fn Progress.erase(edit self, puzzle: Puzzle, agreed: Tape) -> Bool {
  claim result == ((old self).tape(puzzle) == agreed)
  claim if result { @tape(puzzle).throws.is_empty() } else { identical(self, old self) }
  claim every other: Puzzle { other == puzzle or @tape(other) == (old self).tape(other) }
  claim @fewest_throws == old @fewest_throws

  if @tape(puzzle) != agreed { return false }
  @tapes[puzzle.name] = Tape()
  true
}

// Every throw and score comes back from the text that the browser is given to keep.
pub proof fn saving_loses_nothing(progress: Progress) {
  claim read_whole(json.encode(progress)) == progress
}
