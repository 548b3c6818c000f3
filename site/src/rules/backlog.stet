// What a tab has been unable to save, and how that's joined with what other tabs have saved since.
import ./progress { Progress }
import ./puzzles { Puzzle }
import ./tape { Tape }

// `base` is what was saved when the tab made `unsaved`.
pub data Backlog { base: Progress, unsaved: Progress }

pub fn Backlog.merged_into(self, saved: Progress) -> Progress {
  // Nothing that another tab has saved is lost.
  claim every puzzle: Puzzle {
    if saved.tapes.has(puzzle.name) and saved.tape(puzzle) != @base.tape(puzzle) {
      result.tape(puzzle) == saved.tape(puzzle)
    }
  }

  // Nor is a waiting tape, unless another tab has saved a different one. No other tape changes.
  claim every puzzle: Puzzle {
    if @unsaved.tape(puzzle) == @base.tape(puzzle) {
      result.tape(puzzle) == saved.tape(puzzle)
    } else if saved.tape(puzzle) == @base.tape(puzzle) or not saved.tapes.has(puzzle.name) {
      result.tape(puzzle) == @unsaved.tape(puzzle)
    }
  }

  claim every puzzle: Puzzle {
    result.best(puzzle) == match (saved.best(puzzle), @unsaved.best(puzzle)) {
      (some(theirs), some(ours)) => some(min(theirs, ours))
      (theirs, none) => theirs
      (none, ours) => ours
    }
  }

  var tapes = saved.tapes, scores = saved.fewest_throws
  for at, puzzle in Puzzle.all {
    invariant every other: Puzzle {
      (tapes.get(other.name) else Tape())
        == if Int(other) < at { @merged_tape(saved, other) } else { saved.tape(other) }
    }

    invariant every other: Puzzle {
      scores.get(other.name)
        == if Int(other) < at { @merged_best(saved, other) } else { saved.best(other) }
    }

    tape = @merged_tape(saved, puzzle)
    if tape != saved.tape(puzzle) { tapes[puzzle.name] = tape }
    if @merged_best(saved, puzzle) is some(best) { scores[puzzle.name] = best }
  }

  Progress.of(tapes, scores)
}

fn Backlog.merged_tape(self, saved: Progress, puzzle: Puzzle) -> Tape {
  (before, ours) = (@base.tape(puzzle), @unsaved.tape(puzzle))

  // An erased tape is saved as an empty one. One that's missing was cleared away or damaged.
  is_overtaken = saved.tapes.get(puzzle.name) is some(theirs) and theirs != before
  if ours == before or is_overtaken { saved.tape(puzzle) } else { ours }
}

fn Backlog.merged_best(self, saved: Progress, puzzle: Puzzle) -> Int? {
  ours = @unsaved.best(puzzle) else return saved.best(puzzle)
  min(ours, saved.best(puzzle) else ours)
}
