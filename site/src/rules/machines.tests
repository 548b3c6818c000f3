import ./courtyard { Courtyard }
import ./helpers { story, tape_of }
import ./recording { record }
import ./tape { Tape, Throw }

// This comes down at an x of about 220, and then rolls to the right.
const toss = Throw { tick: 0, angle: 0, strength: 20 }

const bare_yard = Courtyard { roll: Vector(40, ground - 15), pigeon_x: 900 }
const basket_gate = Gate { x: 400, trigger: :basket }

test "a shut gate turns a ball back" {
  recording = record(Courtyard { ..bare_yard, gate: basket_gate }, tape_of([toss]))
  expect story(recording, :prop(:gate)) == ["Ball 1 hits the gate"]
  expect recording.frames.all(frame => frame.bodies.all(body => body.position.x < 400))
}

test "a ball in the basket holds the gate open for another" {
  yard = Courtyard { ..bare_yard, gate: basket_gate, basket: Basket { bottom: Vector(215, 470) } }
  recording = record(yard, tape_of([toss, Throw { tick: 120, angle: -10, strength: 50 }]))
  expect recording.frames[120..].all(frame => frame.gate_lift == gate_ticks)
  expect story(recording, :prop(:gate)).is_empty()
  expect story(recording, :prop(:pigeon)).has("Ball 2 startles the pigeon")
}

test "the bell opens its gate for two seconds" {
  yard = Courtyard {
    ..bare_yard,
    gate: Gate { x: 400, trigger: :bell },
    bell: Bell { center: Vector(160, 285) },
  }

  recording = record(yard, tape_of([toss]))
  expect story(recording, :prop(:bell)) == ["Ball 1 rings the bell"]

  rung = recording.contacts[0].tick + 1
  expect [0, 10, 20, 120, 130, 140].map(later => recording.frames[rung + later].gate_lift)
    == [0, 10, 20, 20, 10, 0]
}

test "the fountain lifts a ball only while it's on" {
  yard = Courtyard {
    ..bare_yard,
    basket: Basket { bottom: Vector(215, 470) },
    fountain: Fountain { x: 600, top: 300, trigger: :basket },
  }

  roller = Throw { tick: 120, angle: -10, strength: 50 }
  expect story(record(yard, tape_of([roller])), :prop(:fountain)).is_empty()

  recording = record(yard, tape_of([roller, toss]))
  expect story(recording, :prop(:fountain)).has("Ball 1 rides the fountain")
  expect recording.frames.any(frame => frame.body(:ball(1)) is some(ball) and ball.position.y < 200)
}

test "the roll rides the hoist down and up without a bump" {
  yard = Courtyard {
    ..bare_yard,
    roll: Vector(300, 85),
    hoist: Hoist { x: 300, top: 100, bottom: 400 },
  }

  recording = record(yard, Tape())
  expect recording.contacts == []
  expect recording.frames[300].bodies[0].position.y.is_near(385.0, 1.0)
  expect recording.frames[599].bodies[0].position.y.is_near(85.0, 1.0)
}

test "a ball that bumps the outside of the basket doesn't land in it" {
  yard = Courtyard { ..bare_yard, basket: Basket { bottom: Vector(290, ground - 8) } }
  for strength in 10..=100 {
    for contact in record(yard, tape_of([Throw(0, -45, strength)])).contacts {
      if contact.other == :prop(:basket) { expect (contact.x - 290).abs() < 24 }
    }
  }
}
