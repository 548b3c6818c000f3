// Saved texts for tests, with what the page has to make of each.
import json
import random
import ./helpers { tape_of }
import ./puzzles { Puzzle }
import ./tape { Throw }

// What a save holds for one courtyard, leaving out any part that's damaged.
pub data Kept { throws: List<Throw> = [], best: Int? = none, is_damaged: Bool = false }

// `kept` is in the order of the tabs.
pub data DrawnSave { text: Text, kept: List<Kept> }

const bad_throws: List<Text> = [
  `{"tick":-1,"angle":0,"strength":50}`,
  `{"tick":600,"angle":0,"strength":50}`,
  `{"tick":0,"angle":-86,"strength":50}`,
  `{"tick":0,"angle":86,"strength":50}`,
  `{"tick":0,"angle":0,"strength":9}`,
  `{"tick":0,"angle":0,"strength":101}`,
  `{"tick":1e999,"angle":0,"strength":50}`,
  `{"tick":0.5,"angle":0,"strength":50}`,
  `{"tick":"0","angle":0,"strength":50}`,
  `{"tick":0,"angle":null,"strength":50}`,
  `{"tick":0,"tick":1,"angle":0,"strength":50}`,
  `{"angle":0,"strength":50}`,
  `{"tick":0,"strength":50}`,
  `{"tick":0,"angle":0}`,
  `[0,0,50]`,
  `null`,
]

const bad_tapes: List<Text> = [`{}`, `{"throws":null}`, `{"throws":{}}`, `[]`, `null`, `3`, `"a"`]
const bad_scores: List<Text> = [`0`, `-3`, `9`, `1.5`, `1e999`, `"2"`, `true`, `null`, `[1]`, `{}`]

// Each tape and each score may be absent, sound or damaged, and they're saved in any order.
pub fn drawn_save(seed: Int) -> DrawnSave {
  var rng = random.new(seed)
  var tapes = List<Text>(), scores = List<Text>(), kept = List<Kept>()
  for puzzle in Puzzle.all {
    var here = Kept {}
    made = List.filled_by(rng.below(9), _ => any_throw(edit rng))
    if rng.chance(0.2) {
      tapes.push("{json.quote(puzzle.name)}:{damaged_tape(edit rng, made)}")
      here.is_damaged = true
    } else if rng.chance(0.8) {
      tapes.push("{json.quote(puzzle.name)}:{json.encode(tape_of(made))}")
      here.throws = made
    }

    if rng.chance(0.2) {
      scores.push("{json.quote(puzzle.name)}:{bad_scores[rng.below(bad_scores.size)]}")
      here.is_damaged = true
    } else if rng.chance(0.8) {
      best = rng.below(8) + 1
      scores.push("{json.quote(puzzle.name)}:{best}")
      here.best = best
    }

    kept.push(here)
  }

  rng.shuffle(edit tapes)
  rng.shuffle(edit scores)
  text = `{"tapes": {` + tapes.join(", ") + `}, "fewest_throws": {` + scores.join(", ") + "}}"
  DrawnSave { text, kept }
}

fn damaged_tape(edit rng: random.Rng, made: [Throw]) -> Text {
  if rng.chance(0.25) { return bad_tapes[rng.below(bad_tapes.size)] }

  var parts = made.map(throw => json.encode(throw))
  if parts.size == 8 {
    parts.push(json.encode(any_throw(edit rng)))
  } else {
    parts.insert(rng.below(parts.size + 1), bad_throws[rng.below(bad_throws.size)])
  }

  `{"throws":[` + parts.join(",") + "]}"
}

fn any_throw(edit rng: random.Rng) -> Throw {
  Throw(rng.below(600), rng.below(171) - 85, rng.below(91) + 10)
}
