// Reading a save that may be damaged. Each tape and each score is judged by itself.
import json { Json }
import ./progress { Progress, is_score }
import ./puzzles { Puzzle }
import ./tape { Tape }

// `damaged` has each courtyard that lost its tape or its score, in the order of the tabs.
pub data Salvage { progress: Progress, damaged: List<Puzzle> }

// The text of each tape or of each score, by its puzzle's name.
type Parts = Map<Text, Text>

// Returns none if the text isn't a save at all.
pub fn salvage(text: Str) -> Salvage? {
  // A name that's repeated or a value that's nested too deep spoils only the part that it's in.
  options = json.Options { allow_duplicates: true, keep_deeper_raw: true }
  save = json.parse_with(text, options) catch _ { return none }
  (tapes, scores) = (save.at("tapes"), save.at("fewest_throws"))
  is_blank = (try save.root().as_object()).list().is_empty()
  if not is_blank and tapes.as_object() is none and scores.as_object() is none { return none }

  judge(parts_of(tapes), parts_of(scores))
}

fn parts_of(section: json.Node) -> Parts {
  match section.value() {
    :missing => Map()
    :object(members) => Map.of(members.list(), member => (Text(member.name), member.value.json()))

    // There's no telling which courtyards it held, so none has a part that can be read.
    else => Map.of(Puzzle.all, puzzle => (Text(puzzle.name), Text("")))
  }
}

fn judge(tapes: Parts, scores: Parts) -> Salvage {
  // What a courtyard gets depends on nothing but that one part.
  claim every puzzle: Puzzle {
    result.progress.tape(puzzle) == (tape_in(tapes, puzzle) else Tape())
  }

  claim every puzzle: Puzzle { result.progress.best(puzzle) == score_in(scores, puzzle) }
  claim every puzzle: Puzzle {
    result.damaged.has(puzzle)
      == ((tapes.has(puzzle.name) and tape_in(tapes, puzzle) is none)
        or (scores.has(puzzle.name) and score_in(scores, puzzle) is none))
  }

  sound_tapes = readable<Tape>(tapes)
  var sound_scores = readable<Int>(scores)
  sound_scores.retain((_, best) => is_score(best))
  damaged = Puzzle.all.filter(
    puzzle => tapes.has(puzzle.name) != sound_tapes.has(puzzle.name)
      or scores.has(puzzle.name) != sound_scores.has(puzzle.name)
  )
  Salvage { progress: Progress.of(sound_tapes, sound_scores), damaged }
}

spec fn tape_in(tapes: Parts, puzzle: Puzzle) -> Tape? {
  json.try_decode<Tape>(try tapes.get(puzzle.name))
}

spec fn score_in(scores: Parts, puzzle: Puzzle) -> Int? {
  number = try json.try_decode<Int>(try scores.get(puzzle.name))
  if 1 <= number <= 8 { number } else { none }
}

fn readable<T: Json + Owned>(parts: Parts) -> Map<Text, T> {
  claim every name: Text {
    identical(
      result.get(name),
      if parts.get(name) is some(text) { json.try_decode<T>(text) } else { none },
    )
  }

  var sound = Map<Text, T>()
  for name, text in parts {
    if json.try_decode<T>(text) is some(value) { sound[name] = value }
  }

  sound
}
