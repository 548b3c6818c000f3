const lob = Throw { tick: 90, angle: 60, strength: 45 }
const skimmer = Throw { tick: 1, angle: -5, strength: 100 }

expect lob.summary() == "1.50 s · 60° · 45%"
expect skimmer.summary() == "0.02 s · -5° · 100%"
expect time_text(last_tick) == "9.98 s"
expect lob.nudged(ticks: 1, degrees: -2, percent: 3) == Throw(91, 58, 48)
expect skimmer.nudged(ticks: -9, degrees: -99, percent: 1) == Throw(0, -85, 100)

test "the newest throw is the one added last, even if it happens first" {
  var tape = Tape()
  expect tape.add(lob)
  expect tape.add(skimmer)
  expect tape.previous().throws == [lob]
  expect tape.remove_newest() == skimmer
  expect tape.remove_newest() == lob
  expect tape.remove_newest() is none
}

test "a ninth throw is refused" {
  var tape = Tape()
  for _ in 0..8 { expect tape.add(lob) }
  expect not tape.add(skimmer)
  expect tape.throws == List.filled(8, lob)
}
