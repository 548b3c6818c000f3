// Says what changed each thing that differs from the last loop, in lines that lead back to the
// newest ball.
import ./contact { Thing, capitalized }
import ./differences { Difference }
import ./tape { time_text }

pub data Line { tick: Int, thing: Thing, cause: Thing }

// As in "The fountain changes the roll".
pub fn Line.description(self) -> Text { capitalized("{@cause.label()} changes {@thing.label()}") }

pub fn Line.text(self) -> Text { "{time_text(@tick)}: {@description()}" }

// One line for each difference, in order of time, and each after its cause's.
pub fn explain(newest: Thing, differences: [Difference]) -> List<Line> {
  var waiting = differences.sorted_by(difference => difference.tick)
  var lines = List<Line>()
  while not waiting.is_empty() {
    next = waiting.remove(next_in_turn(waiting, newest, lines))
    lines.push(Line { tick: next.tick, thing: next.thing, cause: cause_of(next, newest, lines) })
  }

  lines
}

// One thing may change another in the very tick that it's changed, and then it has to go first.
fn next_in_turn(waiting: [Difference], newest: Thing, lines: [Line]) -> Int {
  tick = waiting[0].tick
  waiting.find_where(
    it => it.tick == tick and first_changed(it.suspects, newest, lines) is not none
  )
    else waiting.find_where(
      it => it.tick == tick and first_changed(it.further, newest, lines) is not none
    )
    else 0
}

// Even if the way can't be traced, it's the newest ball that made the difference.
fn cause_of(difference: Difference, newest: Thing, lines: [Line]) -> Thing {
  first_changed(difference.suspects, newest, lines)
    else first_changed(difference.further, newest, lines)
    else newest
}

// Of the things that have changed so far, the one that changed first.
fn first_changed(things: [Thing], newest: Thing, lines: [Line]) -> Thing? {
  if things.has(newest) { return newest }
  lines.first_where(line => things.has(line.thing))?.thing
}

// This thing's line, its cause's line, and so on back to the newest ball.
pub fn chain_to(thing: Thing, lines: [Line]) -> List<Line> {
  var chain = List<Line>(), wanted = thing
  for line in reverse lines {
    if line.thing == wanted {
      chain.push(line)
      wanted = line.cause
    }
  }

  chain
}
