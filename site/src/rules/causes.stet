// Says what changed each thing that differs from the last loop, in lines that lead back to the
// newest ball.
import ./contact { Thing, capitalized }
import ./differences { Difference }
import ./tape { time_text }

pub data Line { tick: Int, thing: Thing, cause: Thing }

// As in "The fountain changes the roll".
pub fn Line.description(self) -> Text { capitalized("{@cause.label()} changes {@thing.label()}") }

pub fn Line.text(self) -> Text { "{time_text(@tick)}: {@description()}" }

// One line for each difference, in order of time, and each after its cause's.
pub fn explain(newest: Thing, differences: [Difference]) -> List<Line> {
  var waiting = differences.sorted_by(difference => difference.tick)
  var lines = List<Line>()
  while not waiting.is_empty() {
    // One thing may change another in the very tick that it's changed, and then it has to go first.
    tick = waiting[0].tick
    ready = waiting.find_where(it => it.tick == tick and first_cause(it, newest, lines) is not none)
    next = waiting.remove(ready else 0)

    // Whatever the way, it's the newest ball that made the difference.
    cause = first_cause(next, newest, lines) else newest
    lines.push(Line { tick, thing: next.thing, cause })
  }

  lines
}

// Of the suspects that have changed so far, the one that changed first.
fn first_cause(difference: Difference, newest: Thing, lines: [Line]) -> Thing? {
  if difference.suspects.has(newest) { return newest }
  lines.first_where(line => difference.suspects.has(line.thing))?.thing
}
