import ./body { Body }
import ./contact { Prop, Thing }
import ./helpers { busy_tape, story, tape_of }
import ./puzzles { Puzzle }
import ./recording { record }
import ./tape { Throw }
import ./world { World }

test "the inner wall turns a ball back" {
  (puzzle, throw, face) = each(
    (Puzzle.wall, Throw(0, 25, 67), 612.0),
    (Puzzle.fountain, Throw(0, 10, 90), 662.0),
    (Puzzle.hoist, Throw(0, 10, 90), 622.0),
  )

  recording = record(puzzle.courtyard(), tape_of([throw]))
  expect story(recording, :ball(1)).first() == "Ball 1 hits the wall"
  expect recording.frames.all(frame => frame.bodies.all(body => body.position.x < face))
}

test "every ball and the roll are stopped by a shelf of any kind" {
  (prop, number) = (each(Prop.all), each(1..9))
  shelf = Fixture { prop, shape: :block(Vector(16, 300), Vector(944, 308)) }
  yard = Courtyard { roll: Vector(800, 100), pigeon_x: 900, furniture: [shelf] }
  throws = List.filled(number - 1, Throw(599, 85, 10)) + [Throw(0, -85, 10)]
  recording = record(yard, tape_of(throws))
  for (thing, level) in [(Thing.roll, 285.0), (Thing.ball(number), 290.0)] {
    expect recording.contacts.any(
      contact => contact.mover == thing and contact.other == :prop(prop)
    )
    levels = recording.frames.filter_map(frame => frame.body(thing)?.position.y)
    expect levels.all(y => y < level + 0.01)

    // The awning is too springy for anything to settle on.
    if prop != :awning { expect levels[levels.size - 1].is_near(level, 0.01) }
  }
}

// A gate that's coming down presses into whatever is under it, until that pops out to one side.
fn is_under_gate(body: Body, fixture: Fixture, frame: World) -> Bool {
  fixture.prop == :gate and frame.gate_lift > 0 and body.gap_from(fixture.shape).normal.y > 0.0
}

// Nothing goes far enough in one tick to pass through without being seen this deep in some frame.
const deepest_dent = 3.0

test "nothing sinks into anything solid" (puzzle: Puzzle, seed: Int) {
  yard = puzzle.courtyard()
  for frame in record(yard, busy_tape(puzzle, seed)).frames {
    for fixture in yard.fixtures(F64(frame.tick), frame.gate_lift) {
      for body in frame.bodies {
        if is_under_gate(body, fixture, frame) { continue }
        expect body.gap_from(fixture.shape).distance > -deepest_dent
      }
    }
  }
}

test "a gate that closes on the roll squeezes it out on the side that its middle had reached" {
  throws = [
    Throw(30, 45, 31), Throw(1, 3, 44), Throw(1, 79, 88), Throw(0, -40, 67), Throw(0, 2, 75),
  ]
  frames = record(Puzzle.gate.courtyard(), tape_of(throws)).frames
  expect frames[104].gate_lift == 3 and frames[104].bodies[0].position.x.is_near(694.0, 1.0)
  expect frames[107].gate_lift == 0 and frames[107].bodies[0].position.x.is_near(718.0, 1.0)
}

// Ball 6 is right under the gate's foot at tick 265.
test "a gate that closes on a ball doesn't drive it into the cobbles" {
  throws = [
    Throw(30, 24, 37), Throw(90, 36, 85), Throw(2, -22, 16), Throw(1, 64, 62), Throw(2, 64, 49),
    Throw(0, 39, 25), Throw(2, -14, 52), Throw(2, 28, 40),
  ]
  frames = record(Puzzle.bell.courtyard(), tape_of(throws)).frames
  expect frames[265].gate_lift == 2
  expect frames[265].body(:ball(6)) is some(ball) and ball.position.x.is_near(730.0, 1.0)
  for frame in frames {
    expect frame.bodies.all(body => body.position.y + body.radius() < ground + 0.01)
  }
}

// A fast ball catches up with a slow one. The other six only leave at the last tick.
test "any two balls knock each other off course" {
  newer = each(1..8)
  older = each(0..newer)
  var throws = List.filled(8, Throw(599, 0, 10))
  throws[older] = Throw(560, 0, 10)
  throws[newer] = Throw(570, -30, 60)

  recording = record(Puzzle.pillar.courtyard(), tape_of(throws))
  expect recording.contacts[0].description() == "Ball {newer + 1} hits ball {older + 1}"
  expect recording.frames[572].body(:ball(older + 1)) is some(ball) and ball.velocity.x > 300
}
