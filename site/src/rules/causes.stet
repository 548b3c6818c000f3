// Says what changed each thing that differs from the last loop, in lines that lead back to the
// newest ball.
import ./contact { Thing, capitalized }
import ./differences { Difference }

pub data Line { tick: Int, thing: Thing, cause: Thing }

// As in "The fountain changes the roll".
pub fn Line.description(self) -> Text { capitalized("{@cause.label()} changes {@thing.label()}") }

// One line for each difference, in order of time, and each after its cause's.
pub fn explain(newest: Thing, differences: [Difference]) -> List<Line> {
  claim every thing: Thing {
    result.count(line => line.thing == thing) == differences.count(it => it.thing == thing)
  }

  // Each line has its difference's time, and names the first of its suspects to have changed.
  claim every at, line in result {
    any difference in differences { is_told_by(difference, line, newest, result[..at]) }
  }

  // Following causes only goes up the list, and so can't go forward in time or round in a circle.
  claim is_in_order(result)
  claim leads_back_to(newest, result)

  var waiting = differences.sorted_by(difference => difference.tick)
  var lines = List<Line>()
  while not waiting.is_empty() {
    invariant every it in waiting { differences.has(it) }
    invariant every later in 0..waiting.size {
      every earlier in 0..later { waiting[earlier].tick <= waiting[later].tick }
    }

    invariant every line in lines {
      every it in waiting { line.tick <= it.tick }
    }

    next = waiting.remove(next_in_turn(waiting, newest, lines))
    lines.push(Line { tick: next.tick, thing: next.thing, cause: cause_of(next, newest, lines) })
  }

  lines
}

spec fn is_told_by(difference: Difference, line: Line, newest: Thing, above: [Line]) -> Bool {
  first = above.first_where(earlier => difference.suspects.has(earlier.thing))
  (line.thing, line.tick) == (difference.thing, difference.tick)
    and if difference.suspects.has(newest) {
      line.cause == newest
    } else if first is some(earlier) {
      line.cause == earlier.thing
    } else {
      line.cause == newest or difference.further.has(line.cause)
    }
}

spec fn is_in_order(lines: [Line]) -> Bool {
  every later in 0..lines.size {
    every earlier in 0..later { lines[earlier].tick <= lines[later].tick }
  }
}

spec fn leads_back_to(newest: Thing, lines: [Line]) -> Bool {
  every at, line in lines {
    line.cause == newest or any earlier in 0..at { lines[earlier].thing == line.cause }
  }
}

// One thing may change another in the very tick that it's changed, and then it has to go first.
fn next_in_turn(waiting: [Difference], newest: Thing, lines: [Line]) -> Int {
  claim 0 <= result < waiting.size and waiting[result].tick == waiting[0].tick

  tick = waiting[0].tick
  waiting.find_where(
    it => it.tick == tick and first_changed(it.suspects, newest, lines) is not none
  )
    else waiting.find_where(
      it => it.tick == tick and first_changed(it.further, newest, lines) is not none
    )
    else 0
}

// Even if the way can't be traced, it's the newest ball that made the difference.
fn cause_of(difference: Difference, newest: Thing, lines: [Line]) -> Thing {
  first_changed(difference.suspects, newest, lines)
    else first_changed(difference.further, newest, lines)
    else newest
}

// Of the things that have changed so far, the one that changed first.
fn first_changed(things: [Thing], newest: Thing, lines: [Line]) -> Thing? {
  if things.has(newest) { return newest }
  lines.first_where(line => things.has(line.thing))?.thing
}

// This thing's line, its cause's line, and so on back to the newest ball.
pub fn chain_to(thing: Thing, lines: [Line]) -> List<Line> {
  claim result.is_empty() == not lines.any(line => line.thing == thing)
  claim every link in result { lines.has(link) }
  claim every step, link in result {
    link.thing == if step == 0 { thing } else { result[step - 1].cause }
  }

  // It never stops short of the newest ball.
  claim every newest: Thing {
    if leads_back_to(newest, lines) and result.last() is some(link) { link.cause == newest }
  }

  var chain = List<Line>(), wanted = thing
  for at, line in reverse lines {
    invariant wanted == (chain.last()?.cause else thing)
    invariant every newest: Thing {
      if leads_back_to(newest, lines) and not chain.is_empty() {
        wanted == newest or any earlier in 0..at { lines[earlier].thing == wanted }
      }
    }

    if line.thing == wanted {
      chain.push(line)
      wanted = line.cause
    }
  }

  chain
}
